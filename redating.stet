// Lets a caller undo a mistyped date, by putting their files in again under the right ones.

part of profiles

// What undoing a date changed.
pub data Redating<Customer, Bands> {
  // Each stretch of days that has another key now.
  changes: List<KeyChange<Customer, Bands>>,

  // The customers whose first version starts later than it did. The days that they lost have no
  // new key, so those aren't in `changes`.
  starts_later: List<Customer>,
}

// Why a date wasn't undone.
pub type RedatingRefusal =
  // None of the files has the right date, so the mistyped one is missing.
  | no_file(right: Date)
  // An earlier row of this file puts the same customer in other bands. Both count from 0.
  | conflicting(file: Int, row: Int)

RedatingRefusal is Shown {
  fn text(self) -> Text {
    match self {
      :no_file(right) => "none of the files is dated {right}"
      :conflicting(file, row) => "files[{file}].{Refusal.conflicting(row).text()}"
    }
  }
}

// Undoes the date of a file that was loaded as `typed`. `files` has that file under its right date,
// and every other from the earlier of the two dates on, whether it was refused or not. Those that
// share a date are in the order they came, and any that are older are ignored.
//
// Their customers get what these files give from the first one that lists them, which discards any
// correction of those days. If a lookup fails or the files are refused, nothing changes.
pub fn Dimension.redate<Customer, Bands, Values, E>(
  edit self,
  typed: Date,
  right: Date,
  files: [File<Customer, Values>],
  band: readonly fn(Values) -> Bands fails E,
) -> Redating<Customer, Bands> fails RedatingRefusal | E {
  claim if fails { identical(self, old self) }

  // Older files keep their places, so that a refusal can give a position in `files`.
  start = min(typed, right)
  var banded = files.map(file => File<Customer, Bands> {
    effective: file.effective,
    rows: if file.effective < start {
      []
    } else {
      file.rows.map(row => Row { customer: row.customer, values: band(row.values) })
    },
  })

  if not files.any(file => file.effective == right) { fail RedatingRefusal.no_file(right) }
  for position, file in banded {
    check_rows(file.rows, row => RedatingRefusal.conflicting(position, row), (_, _) => none)
  }

  banded.sort_by(file => file.effective)
  earlier = @replay(banded, start, right)
  @differences_from(earlier)
}

// Records files that are in date order, and returns the history that each of their customers had.
fn Dimension.replay(
  edit self,
  files: [File<Customer, Bands>],
  start: Date,
  right: Date,
) -> Map<Customer, History<Bands>?> {
  proved require every file in files { file.rows.is_empty() or start <= file.effective }

  claim @keeps_days_before(old self, start)
  claim every customer: Customer {
    files.any(file => file.lists(customer))
      or @histories.get(customer) == (old @histories).get(customer)
  }

  // The mistyped file may have changed its customers from `start` on, ahead of their first file.
  var misdated = Set<Customer>()
  for file in files {
    if file.effective == right { misdated.extend(file.rows.map(row => row.customer)) }
  }

  var earlier = Map<Customer, History<Bands>?>()
  for file in files {
    invariant @keeps_days_before(old self, start)
    invariant every customer: Customer {
      files.any(any_file => any_file.lists(customer))
        or @histories.get(customer) == (old @histories).get(customer)
    }

    for row in file.rows {
      invariant @keeps_days_before(old self, start)
      invariant every customer: Customer {
        files.any(any_file => any_file.lists(customer))
          or @histories.get(customer) == (old @histories).get(customer)
      }

      var forget_from = file.effective
      if not earlier.has(row.customer) {
        earlier[row.customer] = copy @histories.get(row.customer)
        if misdated.has(row.customer) { forget_from = start }
      }

      @link_afresh(row.customer, row.values, file.effective, forget_from)
    }
  }

  earlier
}

// Forgets a customer's days from one date on, and links them to these bands from the effective
// date. On any days between, they keep the version before, if they have one.
fn Dimension.link_afresh(
  edit self,
  customer: Customer,
  bands: Bands,
  effective: Date,
  forget_from: Date,
) {
  claim @keeps_days_before(old self, min(effective, forget_from))
  claim every other: Customer {
    other == customer or @histories.get(other) == (old @histories).get(other)
  }

  key = @table.find_or_add(bands)
  if edit @histories.get(customer) is some(history)
      and history.versions.last_where(version => version.from < forget_from)?.key is some(kept) {
    history.correct(kept, forget_from, none)
    history.correct(key, effective, none)
  } else {
    @histories[customer] = History.new(key, effective)
  }
}

// Compares these customers with the histories that they had.
fn Dimension.differences_from(
  self,
  earlier: Map<Customer, History<Bands>?>,
) -> Redating<Customer, Bands> {
  var changes = List<KeyChange<Customer, Bands>>(), starts_later = List<Customer>()
  for customer, was in earlier {
    for Version { key, from, until } in @versions(customer) {
      if was is some(history) {
        changes.append(history.changes(customer, key, from, until))
      } else {
        changes.push(KeyChange { customer, from, until, old_key: none, new_key: key })
      }
    }

    if was is some(history) and @key_on(customer, history.versions[0].from) is none {
      starts_later.push(customer)
    }
  }

  Redating { changes, starts_later }
}

// Whether everyone has the key that they had on each day before this one.
spec fn Dimension.keeps_days_before(self, before: Dimension<Customer, Bands>, end: Date) -> Bool {
  every customer: Customer {
    every date: Date {
      date >= end or @key_on(customer, date) == before.key_on(customer, date)
    }
  }
}
