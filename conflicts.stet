// The rule that every call applies to its rows: a customer can't be listed twice in other bands.

part of profiles

// Fails at the first row at fault. The reason is `conflicting` if an earlier row puts its customer
// in other bands, and otherwise any that `other_fault` gives. Both get the row's position.
fn check_rows<Customer: Key + Copy + Owned, Bands: Key + Copy + Owned, Reason: Owned>(
  rows: [Row<Customer, Bands>],
  conflicting: pure fn(Int) -> Reason,
  other_fault: pure fn(Int, Row<Customer, Bands>) -> Reason?,
) fails Reason {
  claim succeeds == every position, row in rows {
    agrees_with(rows, row) and other_fault(position, row) is none
  }

  var seen = Map<Customer, Bands>()
  for position, row in rows {
    invariant every at, earlier in rows[..position] { other_fault(at, earlier) is none }
    invariant every earlier in rows[..position] { seen.get(earlier.customer) == earlier.values }
    invariant every customer, bands in seen {
      rows[..position].has(Row { customer, values: bands })
    }

    if seen.get_or_insert(row.customer, row.values) != row.values { fail conflicting(position) }
    if other_fault(position, row) is some(reason) { fail reason }
  }
}

// Whether all of the rows that list this one's customer have its bands.
spec fn agrees_with<Customer: Key + Copy + Owned, Bands: Key + Copy + Owned>(
  rows: [Row<Customer, Bands>],
  row: Row<Customer, Bands>,
) -> Bool {
  every other in rows { other.customer != row.customer or other.values == row.values }
}
