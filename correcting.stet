// Lets a caller overrule what was loaded for a period.

part of profiles

pub type KeyChange<Customer, Bands> = history.KeyChange<Customer, Bands>

// Why a correction or a late file was refused. `row` is a position in its rows, counted from 0.
// These aren't cases of Refusal, since programs that only load match all of those.
pub type CorrectionRefusal =
  // The end isn't after the first day.
  | empty_period(from: Date, until: Date)
  // An earlier row of this correction puts the same customer in other bands.
  | conflicting(row: Int)
  // The customer has no version on the end's date, so the correction would leave a gap.
  | nothing_follows(row: Int, until: Date)

CorrectionRefusal is Shown {
  fn text(self) -> Text {
    match self {
      :empty_period(from, until) => "the period's end, {until}, isn't after its first day, {from}"
      :conflicting(row) => Refusal.conflicting(row).text()
      :nothing_follows(row, until) =>
        "rows[{row}] is for a customer who has no version on {until}, when the period ends"
    }
  }
}

// Bands each row's values, and gives its customer that profile on every day from `from` up to, but
// not including, `until`. With no end, it discards what was loaded for their later days. If a
// lookup fails or the correction is refused, nothing changes.
//
// Returns each stretch of days whose key changed, in the order of the rows and then by date.
pub fn Dimension.correct<Customer, Bands, Values, E>(
  edit self,
  from: Date,
  until: Date?,
  rows: [Row<Customer, Values>],
  band: readonly fn(Values) -> Bands fails E,
) -> List<KeyChange<Customer, Bands>> fails CorrectionRefusal | E {
  claim if fails { identical(self, old self) }

  banded = rows.map(row => Row { customer: row.customer, values: band(row.values) })
  if until is some(end) and end <= from { fail :empty_period(from, end) }

  ends = Ends<Customer>.shared(until)
  @check_correction(ends, banded)
  @relink_all(from, ends, banded)
}

// When each customer's period ends. One who isn't in the Map has no end.
type Ends<Customer: Key + Copy + Owned> = shared(Date?) | separate(Map<Customer, Date>)

fn Ends.of(self, customer: Customer) -> Date? {
  match self {
    :shared(until) => until
    :separate(ends) => ends.get(customer)
  }
}

// Fails at the first row that can't be recorded.
fn Dimension.check_correction(self, ends: Ends<Customer>, rows: [Row<Customer, Bands>])
    fails CorrectionRefusal {
  claim succeeds == @accepts_correction(ends, rows)

  check_rows(
    rows,
    position => CorrectionRefusal.conflicting(position),
    (position, row) => {
      if ends.of(row.customer) is some(end) and @key_on(row.customer, end) is none {
        CorrectionRefusal.nothing_follows(position, end)
      } else {
        none
      }
    },
  )
}

fn Dimension.relink_all(
  edit self,
  from: Date,
  ends: Ends<Customer>,
  rows: [Row<Customer, Bands>],
) -> List<KeyChange<Customer, Bands>> {
  proved require @accepts_correction(ends, rows)
  proved require every row in rows { ends.of(row.customer) is not some(end) or from < end }

  claim every row in rows {
    @has_corrected(old self, row.customer, row.values, from, ends.of(row.customer))
  }

  claim every customer: Customer {
    rows.any(row => row.customer == customer)
      or @histories.get(customer) == (old @histories).get(customer)
  }

  spec wanted = rows.map(row => row.values)

  claim @profiles() == with_profiles((old self).profiles(), wanted)
  claim @table.lists_only(old @table, wanted)
  claim @is_reported(old self, result)

  var report = List<KeyChange<Customer, Bands>>()
  for position, row in rows {
    // The rows so far have had their effect, and nobody else has been touched.
    invariant every done in rows[..position] {
      @has_corrected(old self, done.customer, done.values, from, ends.of(done.customer))
    }

    invariant every customer: Customer {
      rows[..position].any(done => done.customer == customer)
        or @histories.get(customer) == (old @histories).get(customer)
    }

    // No profile is listed for anything but these rows.
    invariant @table.lists_only(old @table, wanted)
    invariant @is_reported(old self, report)

    // So a new customer's entries can't overlap any that are there.
    invariant every change in report {
      rows[..position].any(done => done.customer == change.customer)
    }

    spec so_far = self
    changes = @relink(row.customer, row.values, from, ends.of(row.customer))

    // An importer proves this function again, and needs these lemmas to do it for every type of id.
    proof corrections_add_up(old self, so_far, self, rows[..position], row, from, ends, changes)
    proof reports_add_up(old self, so_far, self, report, changes)
    report.append(changes)
  }

  report
}

fn Dimension.relink(
  edit self,
  customer: Customer,
  bands: Bands,
  from: Date,
  until: Date?,
) -> List<KeyChange<Customer, Bands>> {
  proved require until is not some(end) or (from < end and @key_on(customer, end) is not none)

  claim @has_corrected(old self, customer, bands, from, until)
  claim every other: Customer {
    other == customer or @histories.get(other) == (old @histories).get(other)
  }

  claim @profiles() == with_profile((old self).profiles(), bands)
  claim @table.lists_only(old @table, [bands])
  claim @is_reported(old self, result) and every change in result { change.customer == customer }

  key = @table.find_or_add(bands)
  if edit @histories.get(customer) is some(history) {
    changes = history.changes(customer, key, from, until)
    history.correct(key, from, until)
    return changes
  }

  @histories[customer] = History.new(key, from)
  [KeyChange { customer, from, until: none, old_key: none, new_key: key }]
}

// The claims above are written in terms of these definitions.

// Whether the rows agree with each other, and a version follows any end.
spec fn Dimension.accepts_correction(
  self,
  ends: Ends<Customer>,
  rows: [Row<Customer, Bands>],
) -> Bool {
  every row in rows {
    agrees_with(rows, row)
      and (ends.of(row.customer) is not some(end) or @key_on(row.customer, end) is not none)
  }
}

// Whether a customer's history is what it was before, but with these bands throughout the period.
internal spec fn Dimension.has_corrected(
  self,
  before: Dimension<Customer, Bands>,
  customer: Customer,
  bands: Bands,
  from: Date,
  until: Date?,
) -> Bool {
  opaque

  @key_of(bands) is some(key)
    and (every date: Date {
      @key_on(customer, date)
        == if history.is_within(date, from, until) {
          some(key)
        } else {
          before.key_on(customer, date)
        }
    })
    and @last_loaded(customer) == match until {
      some(end) => if before.last_loaded(customer) is some(last) and last > end {
        last
      } else {
        end
      }
      none => from
    }
}

// Whether the report has just the days whose key changed, with their keys before and now, and each
// customer's entries are in date order, and neither overlap nor could be joined.
spec fn Dimension.is_reported(
  self,
  before: Dimension<Customer, Bands>,
  report: [KeyChange<Customer, Bands>],
) -> Bool {
  opaque

  (every change in report {
    change.covers(change.from) and change.old_key != change.new_key and every date: Date {
      if change.covers(date) {
        before.key_on(change.customer, date) == change.old_key
          and @key_on(change.customer, date) == change.new_key
      }
    }
  })
    and (every customer: Customer {
      every date: Date {
        @key_on(customer, date) == before.key_on(customer, date)
          or any change in report { change.customer == customer and change.covers(date) }
      }
    })
    and every later in 0..report.size {
      every earlier in 0..later {
        report[earlier].customer != report[later].customer
          or report[earlier].comes_before(report[later])
      }
    }
}

// One more row leaves the rows that are done corrected. If it repeats one, it has nothing to
// report.
proof fn corrections_add_up<Customer: Key + Copy + Owned, Bands: Key + Copy + Owned>(
  before: Dimension<Customer, Bands>,
  between: Dimension<Customer, Bands>,
  after: Dimension<Customer, Bands>,
  done: [Row<Customer, Bands>],
  row: Row<Customer, Bands>,
  from: Date,
  ends: Ends<Customer>,
  changes: [KeyChange<Customer, Bands>],
) {
  spec customer = row.customer
  spec until = ends.of(customer)

  require every earlier in done {
    between.has_corrected(before, earlier.customer, earlier.values, from, ends.of(earlier.customer))
  }

  require every earlier in done { earlier.customer != customer or earlier.values == row.values }
  require done.any(earlier => earlier.customer == customer)
    or between.histories.get(customer) == before.histories.get(customer)
  require after.has_corrected(between, customer, row.values, from, until)
  require after.table.keeps_keys_of(between.table)
  require every other: Customer {
    other == customer or after.histories.get(other) == between.histories.get(other)
  }

  require after.is_reported(between, changes)
    and every change in changes { change.customer == customer }

  claim after.has_corrected(before, customer, row.values, from, until)
  claim every earlier in done {
    after.has_corrected(before, earlier.customer, earlier.values, from, ends.of(earlier.customer))
  }

  claim changes.is_empty() or every earlier in done { earlier.customer != customer }

  // A repeat leaves every day's key as the earlier row left it.
  if done.any(earlier => earlier.customer == customer) {
    prove between.has_corrected(before, customer, row.values, from, until)
    prove after.key_of(row.values) == between.key_of(row.values)
    prove every date: Date {
      after.key_on(customer, date) == between.key_on(customer, date)
    }

    prove changes.first() is not some(change)
      or after.key_on(customer, change.from) != between.key_on(customer, change.from)
  }

  // No other customer's history changes, and nor does the key of their bands.
  prove every earlier in done {
    after.key_of(earlier.values) == between.key_of(earlier.values)
  }

  prove every earlier in done {
    earlier.customer == customer
      or after.has_corrected(
        before,
        earlier.customer,
        earlier.values,
        from,
        ends.of(earlier.customer),
      )
  }
}

proof fn reports_add_up<Customer: Key + Copy + Owned, Bands: Key + Copy + Owned>(
  before: Dimension<Customer, Bands>,
  between: Dimension<Customer, Bands>,
  after: Dimension<Customer, Bands>,
  report: [KeyChange<Customer, Bands>],
  more: [KeyChange<Customer, Bands>],
) {
  require between.is_reported(before, report) and after.is_reported(between, more)
  require every a in report {
    every b in more { a.customer != b.customer }
  }

  claim after.is_reported(before, report + more)
}
