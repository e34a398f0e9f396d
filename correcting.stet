// Lets a caller overrule what was loaded for a period.

part of profiles

pub type KeyChange<Customer, Bands> = history.KeyChange<Customer, Bands>

// Why a correction was refused. `row` is a position in its rows, counted from 0. These aren't cases
// of Refusal, since programs that only load match all of those.
pub type CorrectionRefusal =
  // The end isn't after the first day.
  | empty_period(from: Date, until: Date)
  // An earlier row of this correction puts the same customer in other bands.
  | conflicting(row: Int)
  // The customer has no version on the end's date, so the correction would leave a gap.
  | nothing_follows(row: Int, until: Date)

CorrectionRefusal is Shown {
  fn text(self) -> Text {
    match self {
      :empty_period(from, until) => "the period's end, {until}, isn't after its first day, {from}"
      :conflicting(row) => Refusal.conflicting(row).text()
      :nothing_follows(row, until) =>
        "rows[{row}] is for a customer who has no version on {until}, when the period ends"
    }
  }
}

// Bands each row's values, and gives its customer that profile on every day from `from` up to, but
// not including, `until`. With no end, it discards what was loaded for their later days. If a
// lookup fails or the correction is refused, nothing changes.
//
// Returns each stretch of days whose key changed, in the order of the rows and then by date.
pub fn Dimension.correct<Customer, Bands, Values, E>(
  edit self,
  from: Date,
  until: Date?,
  rows: [Row<Customer, Values>],
  band: readonly fn(Values) -> Bands fails E,
) -> List<KeyChange<Customer, Bands>> fails CorrectionRefusal | E {
  banded = rows.map(row => Row { customer: row.customer, values: band(row.values) })
  @check_correction(from, until, banded)

  // A row that repeats an earlier one finds nothing left to change.
  var report = List<KeyChange<Customer, Bands>>()
  for row in banded {
    report.append(@relink(row.customer, row.values, from, until))
  }

  report
}

// Fails if the period has no days, or else at the first row that can't be recorded.
fn Dimension.check_correction(self, from: Date, until: Date?, rows: [Row<Customer, Bands>])
    fails CorrectionRefusal {
  if until is some(end) and end <= from { fail :empty_period(from, end) }

  var seen = Map<Customer, Bands>()
  for position, row in rows {
    if seen.get_or_insert(row.customer, row.values) != row.values { fail :conflicting(position) }
    if until is some(end) and @key_on(row.customer, end) is none {
      fail :nothing_follows(position, end)
    }
  }
}

fn Dimension.relink(
  edit self,
  customer: Customer,
  bands: Bands,
  from: Date,
  until: Date?,
) -> List<KeyChange<Customer, Bands>> {
  key = @table.find_or_add(bands)
  if edit @histories.get(customer) is some(history) {
    changes = history.changes(customer, key, from, until)
    history.correct(key, from, until)
    return changes
  }

  @histories[customer] = History.new(key, from)
  [KeyChange { customer, from, until: none, old_key: none, new_key: key }]
}
