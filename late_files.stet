// Lets a caller put in a file after later ones.

part of profiles

// The date and the rows of one load, as the caller keeps them.
pub data File<Customer, Values> { effective: Date, rows: List<Row<Customer, Values>> }

// Bands each row's values, and gives its customer that profile from the effective date until the
// first later file that lists them, or for good if none does. That overrules any correction within
// those days. If a lookup fails or a row is refused, nothing changes.
//
// `files` has the files that are in, in any order. Only those with later dates are needed.
//
// Returns each stretch of days whose key changed, in the order of the rows and then by date.
pub fn Dimension.load_late<Customer, Bands, Values, E>(
  edit self,
  effective: Date,
  rows: [Row<Customer, Values>],
  files: [File<Customer, Values>],
  band: readonly fn(Values) -> Bands fails E,
) -> List<KeyChange<Customer, Bands>> fails CorrectionRefusal | E {
  claim if fails { identical(self, old self) }

  banded = rows.map(row => Row { customer: row.customer, values: band(row.values) })

  // `last_loaded` can't say who has a later load, since corrections move it too.
  ends = Ends<Customer>.separate(next_dates(effective, files))
  @check_correction(ends, banded)
  @relink_all(effective, ends, banded)
}

// Returns the first date after this one on which a file lists each customer.
internal fn next_dates<Customer: Key + Copy + Owned, Values>(
  after: Date,
  files: [File<Customer, Values>],
) -> Map<Customer, Date> {
  claim every customer, date in result {
    after < date and any file in files { file.effective == date and file.lists(customer) }
  }

  claim every file in files {
    file.effective <= after or every row in file.rows {
      result.get(row.customer) is some(date) and date <= file.effective
    }
  }

  var dates = Map<Customer, Date>()
  for file in files {
    if file.effective <= after { continue }
    for row in file.rows {
      edit date = dates.get_or_insert(row.customer, file.effective)
      date = min(date, file.effective)
    }
  }

  dates
}

spec fn File.lists<Customer: Key + Copy + Owned, Values>(self, customer: Customer) -> Bool {
  @rows.any(row => row.customer == customer)
}
