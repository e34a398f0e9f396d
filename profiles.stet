// Moves fast-changing customer attributes into a shared table of banded profiles, and keeps a dated
// history of which profile each customer has.

pub module

part clearing, conflicts, correcting, late_files, redating, saving

import idmap
import time { Date }
import ./history { History }
import ./marks
import ./profile_table { ProfileTable, with_profile }

// The key of a profile. `number()` gives it as a number, for a warehouse column. Use it only with
// the Dimension that it came from.
//
// Frozen, since it's part of saving or reading a Dimension. See saving.stet.
pub type ProfileKey<Bands> = idmap.Id<Bands>

// Frozen, since it's part of saving or reading a Dimension. See saving.stet.
pub type Version<Bands> = history.Version<Bands>

// One customer's raw values in a load.
pub data Row<Customer, Values> { customer: Customer, values: Values }

// Why a load was refused. `row` is a position in the load's rows, counted from 0.
pub type Refusal =
  // An earlier row of this load puts the same customer in other bands.
  | conflicting(row: Int)
  // The customer's last loaded date is later, and this row differs from their history.
  | late(row: Int, last_loaded: Date)

Refusal is Shown {
  fn text(self) -> Text {
    match self {
      :conflicting(row) => "rows[{row}] puts a customer in other bands than an earlier row does"
      :late(row, last_loaded) => "rows[{row}] would change a history that runs to {last_loaded}"
    }
  }
}

// The profile table, and every customer's links to it. `Customer` identifies a customer, and
// `Bands` is one combination of bands, such as a record with a field for each attribute.
//
// Frozen, since it's part of saving or reading a Dimension. See saving.stet.
pub type Dimension<Customer: Key + Copy + Owned, Bands: Key + Copy + Owned> {
  table: ProfileTable<Bands>,
  histories: Map<Customer, History<Bands>>,
}
  // Every stored key resolves.
  claim every _, history in @histories {
    every version in history.versions { @table.bands_of(version.key) is not none }
  }

  // A key never comes to mean other bands, and only a clearing stops it from resolving.
  claim every method { @table.reserves_keys_of(old @table) }
  claim every method except [clear_unused_profiles] { @table.keeps_keys_of(old @table) }

// Frozen, since a saved type may call `Dimension.new`. See saving.stet.
pub fn Dimension.new() -> Dimension<Customer, Bands> {
  Dimension { table: ProfileTable.new(), histories: Map() }
}

// Bands each row's values, and links its customer to that profile from the effective date on. If a
// lookup fails or a row is refused, nothing changes.
pub fn Dimension.load<Customer, Bands, Values, E>(
  edit self,
  effective: Date,
  rows: [Row<Customer, Values>],
  band: readonly fn(Values) -> Bands fails E,
) fails Refusal | E {
  claim if fails { identical(self, old self) }

  banded = rows.map(row => Row { customer: row.customer, values: band(row.values) })
  @check(effective, banded)
  @link_all(effective, banded)
}

// Fails at the first row that can't be recorded.
fn Dimension.check(self, effective: Date, rows: [Row<Customer, Bands>]) fails Refusal {
  claim succeeds == @accepts(effective, rows)

  check_rows(
    rows,
    position => Refusal.conflicting(position),
    (position, row) => {
      if @is_late(row.customer, effective) and @bands_on(row.customer, effective) != row.values {
        Refusal.late(position, try @last_loaded(row.customer))
      } else {
        none
      }
    },
  )
}

fn Dimension.link_all(edit self, effective: Date, rows: [Row<Customer, Bands>]) {
  proved require @accepts(effective, rows)

  claim every row in rows { @has_recorded(old self, row.customer, row.values, effective) }
  claim every customer: Customer {
    rows.any(row => row.customer == customer)
      or @histories.get(customer) == (old @histories).get(customer)
  }

  spec wanted = rows.map(row => row.values)

  claim @profiles() == with_profiles((old self).profiles(), wanted)
  claim @table.lists_only(old @table, wanted)

  for position, row in rows {
    invariant @table.keeps_keys_of(old @table) and @table.reserves_keys_of(old @table)
    invariant every done in rows[..position] {
      @has_recorded(old self, done.customer, done.values, effective)
    }

    invariant every customer: Customer {
      rows[..position].any(done => done.customer == customer)
        or @histories.get(customer) == (old @histories).get(customer)
    }

    invariant @profiles() == with_profiles((old self).profiles(), wanted[..position])
    invariant @table.lists_only(old @table, wanted)

    // The history already agrees with a late row, or it would have been refused.
    if not @is_late(row.customer, effective) { @link(row.customer, row.values, effective) }
  }
}

fn Dimension.is_late(self, customer: Customer, effective: Date) -> Bool {
  @last_loaded(customer) is some(last_loaded) and effective < last_loaded
}

fn Dimension.link(edit self, customer: Customer, bands: Bands, effective: Date) {
  proved require not @is_late(customer, effective)

  claim @has_recorded(old self, customer, bands, effective)
  claim every other: Customer {
    other == customer or @histories.get(other) == (old @histories).get(other)
  }

  claim @profiles() == with_profile((old self).profiles(), bands)
  claim @table.lists_only(old @table, [bands])

  key = @table.find_or_add(bands)
  if edit @histories.get(customer) is some(history) {
    history.advance(key, effective)
  } else {
    @histories[customer] = History.new(key, effective)
  }
}

// Returns the key of every profile that isn't cleared, oldest first.
pub fn Dimension.keys(self) -> List<ProfileKey<Bands>> { @table.keys() }

// Returns what a key means, or none if it was never given out or its profile is cleared.
pub fn Dimension.bands_of(self, key: ProfileKey<Bands>) -> read Bands? { @table.bands_of(key) }

// Returns the key of a combination of bands, or none if no accepted row has had them, or their
// profile is cleared.
pub fn Dimension.key_of(self, bands: Bands) -> ProfileKey<Bands>? { @table.key_of(bands) }

// Returns every customer, in the order that they first got a version.
pub fn Dimension.customers(self) -> List<Customer> { @histories.keys() }

// Returns a customer's versions, oldest first. One who's in no accepted row has none.
pub fn Dimension.versions(self, customer: Customer) -> [Version<Bands>] {
  history = @histories.get(customer) else return []
  history.versions
}

// Returns the latest effective date that a customer has been loaded with, unless `correct`,
// `load_late` or `redate` has moved it.
pub fn Dimension.last_loaded(self, customer: Customer) -> Date? {
  @histories.get(customer)?.last_loaded
}

// Returns the key of a customer's open version.
pub fn Dimension.current_key(self, customer: Customer) -> ProfileKey<Bands>? {
  @versions(customer).last()?.key
}

// Returns a customer's key on a date, or none if they have no version that early.
pub fn Dimension.key_on(self, customer: Customer, date: Date) -> ProfileKey<Bands>? {
  (try @histories.get(customer)).key_on(date)
}

// Returns a customer's bands on a date, or none if they have no version that early.
pub fn Dimension.bands_on(self, customer: Customer, date: Date) -> read Bands? {
  @bands_of(try @key_on(customer, date))
}

// The claims above are written in terms of these definitions.

// The bands of every profile, cleared or not, in the order of their keys.
internal spec fn Dimension.profiles(self) -> [Bands] { @table.bands_by_key.values }

// Returns the profiles, followed by each of the wanted ones that's new, in the order it first
// comes.
internal spec fn with_profiles<Bands: Exact + Equal>(
  profiles: [Bands],
  wanted: [Bands],
) -> [Bands] {
  claim every bands in result { profiles.has(bands) or wanted.has(bands) }

  last = wanted.last() else return profiles
  with_profile(with_profiles(profiles, wanted[..wanted.size - 1]), last)
}

// Whether the rows agree with each other, and each one that's late agrees with the history.
spec fn Dimension.accepts(self, effective: Date, rows: [Row<Customer, Bands>]) -> Bool {
  every row in rows {
    agrees_with(rows, row)
      and (@last_loaded(row.customer) is not some(last_loaded)
        or last_loaded <= effective
        or @bands_on(row.customer, effective) == row.values)
  }
}

// Whether a customer's history is what it was before, plus the news of these bands on this date.
spec fn Dimension.has_recorded(
  self,
  before: Dimension<Customer, Bands>,
  customer: Customer,
  bands: Bands,
  effective: Date,
) -> Bool {
  was = before.versions(customer)
  now = @versions(customer)

  // A change keeps the versions that began before its date.
  kept = if was.last()?.from == effective { was.size - 1 } else { was.size }
  @bands_on(customer, effective) == bands
    and (every date: Date {
      date >= effective or @key_on(customer, date) == before.key_on(customer, date)
    })
    and @last_loaded(customer)
      == (if before.is_late(customer, effective) {
        before.last_loaded(customer)
      } else {
        some(effective)
      })
    and if before.bands_on(customer, effective) == bands {
      now == was
    } else {
      (if kept > 0 and before.bands_of(was[kept - 1].key) == bands {
        now.size == kept
      } else {
        now.size == kept + 1 and now[kept].from == effective and @bands_of(now[kept].key) == bands
      }) and every i in 0..kept { now[i].key == was[i].key and now[i].from == was[i].from }
    }
}
