// Lets a caller undo a mistyped date, by putting their files in again under the right ones.

part of profiles

// What undoing a date changed.
pub data Redating<Customer, Bands> {
  // Each stretch of days that has another key now.
  changes: List<KeyChange<Customer, Bands>>,

  // The customers whose first version starts later than it did. The days that they lost have no
  // new key, so those aren't in `changes`.
  starts_later: List<Customer>,
}

// Why a date wasn't undone.
pub type RedatingRefusal =
  // None of the files has the right date, so the mistyped one is missing.
  | no_file(right: Date)
  // An earlier row of this file puts the same customer in other bands. Both count from 0.
  | conflicting(file: Int, row: Int)

RedatingRefusal is Shown {
  fn text(self) -> Text {
    match self {
      :no_file(right) => "none of the files is dated {right}"
      :conflicting(file, row) => "files[{file}].{Refusal.conflicting(row).text()}"
    }
  }
}

// Undoes the date of a file that was loaded as `typed`. `files` has that file under its right date,
// and every other from the earlier of the two dates on, whether it was refused or not. Those that
// share a date are in the order they came, and any that are older are ignored.
//
// Their customers get what these files give from the first one that lists them, which discards any
// correction of those days. If a lookup fails or the files are refused, nothing changes.
pub fn Dimension.redate<Customer, Bands, Values, E>(
  edit self,
  typed: Date,
  right: Date,
  files: [File<Customer, Values>],
  band: readonly fn(Values) -> Bands fails E,
) -> Redating<Customer, Bands> fails RedatingRefusal | E {
  claim if fails { identical(self, old self) }

  // Older files keep their places, so that a refusal can give a position in `files`.
  start = min(typed, right)
  var banded = files.map(file => File<Customer, Bands> {
    effective: file.effective,
    rows: if file.effective < start {
      []
    } else {
      file.rows.map(row => Row { customer: row.customer, values: band(row.values) })
    },
  })

  if not files.any(file => file.effective == right) { fail RedatingRefusal.no_file(right) }
  for position, file in banded {
    check_rows(file.rows, row => RedatingRefusal.conflicting(position, row), (_, _) => none)
  }

  banded.sort_by(file => file.effective)
  before = @histories_of(banded)
  if typed < right { @undo_early_date(banded, typed, right) }
  @replay(banded, start)
  @differences_from(before)
}

// Returns a copy of each listed customer's history, or none for a new one, in the order they come.
fn Dimension.histories_of(self, files: [File<Customer, Bands>]) -> Map<Customer, History<Bands>?> {
  var histories = Map<Customer, History<Bands>?>()
  for file in files {
    for row in file.rows {
      _ = histories.get_or_insert_by(row.customer, () => copy @histories.get(row.customer))
    }
  }

  histories
}

// A file that was dated too early changed days that come before its right date, so putting it in
// again wouldn't mend them. Any file of the right date could be that one, so all of their customers
// lose what they have from the typed date on.
fn Dimension.undo_early_date(edit self, files: [File<Customer, Bands>], typed: Date, right: Date) {
  proved require typed < right

  claim @changes_only(old self, files, typed)

  for file in files {
    invariant @changes_only(old self, files, typed)

    if file.effective != right { continue }
    for row in file.rows {
      invariant @changes_only(old self, files, typed)

      @forget_days(row.customer, typed, right)
    }
  }
}

// Has a customer keep the key that they had on the day before the typed date. If they had none,
// their history starts on the right date, since it can't be empty. Their files then overrule that.
fn Dimension.forget_days(edit self, customer: Customer, typed: Date, right: Date) {
  proved require typed < right

  claim @keeps_days_before(old self, typed)
  claim every other: Customer {
    other == customer or @histories.get(other) == (old @histories).get(other)
  }

  edit history = @histories.get(customer) else return
  if history.versions.last_where(version => version.from < typed)?.key is some(kept) {
    history.correct(kept, typed, none)
  } else {
    history = History.new(history.current().key, right)
  }
}

// Records files that are in date order. Each row is a correction with no end.
fn Dimension.replay(edit self, files: [File<Customer, Bands>], start: Date) {
  proved require every file in files { file.rows.is_empty() or start <= file.effective }

  claim @changes_only(old self, files, start)

  for file in files {
    invariant @changes_only(old self, files, start)

    for row in file.rows {
      invariant @changes_only(old self, files, start)

      @link_afresh(row.customer, row.values, file.effective)
    }
  }
}

// Links a customer to these bands from the effective date on, and discards their later days.
fn Dimension.link_afresh(edit self, customer: Customer, bands: Bands, effective: Date) {
  claim @keeps_days_before(old self, effective)
  claim every other: Customer {
    other == customer or @histories.get(other) == (old @histories).get(other)
  }

  key = @table.find_or_add(bands)
  if edit @histories.get(customer) is some(history) {
    history.correct(key, effective, none)
  } else {
    @histories[customer] = History.new(key, effective)
  }
}

// Compares these customers with the histories that they had.
fn Dimension.differences_from(
  self,
  before: Map<Customer, History<Bands>?>,
) -> Redating<Customer, Bands> {
  var changes = List<KeyChange<Customer, Bands>>(), starts_later = List<Customer>()
  for customer, was in before {
    for Version { key, from, until } in @versions(customer) {
      if was is some(history) {
        changes.append(history.changes(customer, key, from, until))
      } else {
        changes.push(KeyChange { customer, from, until, old_key: none, new_key: key })
      }
    }

    if was is some(history) and @key_on(customer, history.versions[0].from) is none {
      starts_later.push(customer)
    }
  }

  Redating { changes, starts_later }
}

// The claims above are written in terms of these definitions.

// Whether only the files' customers have changed, and only from this day on.
spec fn Dimension.changes_only(
  self,
  before: Dimension<Customer, Bands>,
  files: [File<Customer, Bands>],
  start: Date,
) -> Bool {
  @keeps_days_before(before, start) and every customer: Customer {
    files.any(file => file.lists(customer))
      or @histories.get(customer) == before.histories.get(customer)
  }
}

// Whether everyone has the key that they had on each day before this one.
spec fn Dimension.keeps_days_before(self, before: Dimension<Customer, Bands>, end: Date) -> Bool {
  every customer: Customer {
    every date: Date {
      date >= end or @key_on(customer, date) == before.key_on(customer, date)
    }
  }
}
