// The helpers that tests share. To write a new test, start from an Archive, such as
// `with_january()`.

import bytes { Bytes }
import json { Json }
import time { Date }
import ./profiles { Dimension, File, KeyChange, ProfileKey, Row, SavedCustomer }

pub const jan_1 = Date { year: 2026, month: 1, day: 1 }
pub const jan_10 = Date { ..jan_1, day: 10 }
pub const jan_15 = Date { ..jan_1, day: 15 }
pub const jan_31 = Date { ..jan_1, day: 31 }
pub const feb_1 = Date { ..jan_1, month: 2 }
pub const feb_10 = Date { ..feb_1, day: 10 }
pub const feb_15 = Date { ..feb_1, day: 15 }
pub const mar_1 = Date { ..jan_1, month: 3 }
pub const apr_1 = Date { ..jan_1, month: 4 }
pub const apr_15 = Date { ..apr_1, day: 15 }
pub const may_1 = Date { ..jan_1, month: 5 }
pub const in_2016 = Date { ..feb_1, year: 2016 }
pub const in_2062 = Date { ..feb_1, year: 2062 }

pub fn march(day: Int) -> Date { Date.of(2026, 3, day) else panic("March has 31 days") }

// A Dimension whose bands are a tier alone, and the files that went into it.
pub data Archive {
  dimension: Dimension<Text, Text> = Dimension.new(),
  files: List<File<Text, Text>> = [],
}

pub data NoTier {}
pub data Warehouse is Json, Bytes { dimension: Dimension<Text, Text> }

// The customer, first day, end, old key and new key of an entry in a report.
pub type Entry = (Text, Date, Date?, u64?, u64)

pub fn band(tier: Text) -> Text {
  if tier.is_empty() { fail NoTier {} }
  tier
}

pub fn rows_of(pairs: [(Str, Str)]) -> List<Row<Text, Text>> {
  pairs.map(((customer, tier)) => Row<Text, Text> { customer, values: tier })
}

pub fn entries(report: [KeyChange<Text, Text>]) -> List<Entry> {
  report.map(change => {
    (change.customer, change.from, change.until, change.old_key?.number(), change.new_key.number())
  })
}

// There are few of each, so that generated files often share customers, tiers and dates.
pub type Name = ann | bo | cy
pub type Tier = silver | gold | platinum
pub type Month = Int where 1 <= it <= 5
pub data Drawn { month: Month, tiers: Map<Name, Tier> }

pub fn Drawn.file(self) -> File<Text, Text> {
  File {
    effective: Date { ..jan_1, month: @month },
    rows: @tiers.map((customer, tier) => Row<Text, Text> {
      customer: customer.name,
      values: tier.name,
    }),
  }
}

// Ann and Bo are silver from 1 January.
pub fn with_january() -> Archive {
  var archive = Archive {}
  archive.load(jan_1, [("Ann", "silver"), ("Bo", "silver")])
  archive
}

// Ann alone is loaded with each of these tiers in turn.
pub fn with_ann(loads: [(Date, Str)]) -> Archive {
  var archive = Archive {}
  for (date, tier) in loads { archive.load(date, [("Ann", tier)]) }
  archive
}

// Bo and Di miss March, Cy and Di are new in February, and Ed misses February.
const january_rows: List<(Str, Str)> = [("Ann", "silver"), ("Bo", "silver"), ("Ed", "silver")]

pub const february_rows: List<(Str, Str)> = [
  ("Ann", "gold"),
  ("Bo", "gold"),
  ("Cy", "gold"),
  ("Di", "gold"),
]

pub const march_rows: List<(Str, Str)> = [("Ann", "silver"), ("Cy", "platinum"), ("Ed", "gold")]

pub fn without_february() -> Archive {
  var archive = Archive {}
  archive.load(jan_1, january_rows)
  archive.load(mar_1, march_rows)
  archive
}

// Returns whether the rows were accepted.
pub fn Archive.try_load(edit self, effective: Date, rows: [Row<Text, Text>]) -> Bool {
  @dimension.load(effective, rows, band) catch _ { return false }
  true
}

pub fn Archive.load(edit self, effective: Date, rows: [(Str, Str)]) {
  @dimension.load(effective, rows_of(rows), band)
  @files.push(File { effective, rows: rows_of(rows) })
}

// Keeps a file under its right date, and returns whether it was accepted under the one that's
// typed.
pub fn Archive.load_as(edit self, typed: Date, right: Date, rows: [(Str, Str)]) -> Bool {
  @files.push(File { effective: right, rows: rows_of(rows) })
  @try_load(typed, rows_of(rows))
}

// Returns the report's entries, and the customers who start later.
pub fn Archive.redate(edit self, typed: Date, right: Date) -> (List<Entry>, List<Text>) {
  report = @dimension.redate(typed, right, @files, band)
  (entries(report.changes), report.starts_later)
}

pub fn Archive.correct(edit self, from: Date, until: Date?, rows: [(Str, Str)]) -> List<Entry> {
  entries(@dimension.correct(from, until, rows_of(rows), band))
}

pub fn Archive.load_late(edit self, effective: Date, rows: [(Str, Str)]) -> List<Entry> {
  report = @dimension.load_late(effective, rows_of(rows), @files, band)
  @files.push(File { effective, rows: rows_of(rows) })
  entries(report)
}

// Returns the key and the tier of each profile that was cleared.
pub fn Archive.clear(edit self) -> List<(u64, Text)> {
  @dimension.clear_unused_profiles().map(profile => (profile.key.number(), profile.bands))
}

// Saves the Dimension in JSON or in bytes, and carries on with what's read back.
pub fn Archive.restart(edit self, is_json: Bool) {
  warehouse = Warehouse { dimension: @dimension }
  read_back = if is_json {
    json.try_decode<Warehouse>(json.encode(warehouse))
  } else {
    bytes.try_decode<Warehouse>(bytes.encode(warehouse))
  }

  @dimension = (read_back else panic("it reads back")).dimension
}

// Returns the key and the tier of each profile that's listed.
pub fn Archive.listed(self) -> List<(u64, Text)> {
  @dimension.keys().map(key => {
    (key.number(), copy @dimension.bands_of(key) else panic("a listed key resolves"))
  })
}

// Returns the key, first day and end of each of a customer's versions.
pub fn Archive.links(self, customer: Str) -> List<(u64, Date, Date?)> {
  @dimension.versions(customer).map(version => (version.key.number(), version.from, version.until))
}

// Returns each of a customer's tiers with its first day. It lasts until the next, or is open.
pub fn Archive.tiers(self, customer: Str) -> List<(Text, Date)> {
  @dimension.versions(customer).map(version => {
    (copy @dimension.bands_of(version.key) else panic("it resolves"), version.from)
  })
}

pub fn Archive.last_loaded(self, customer: Str) -> Date? { @dimension.last_loaded(customer) }

// Compares every customer with what plain loads of the files give, in the order of their dates.
pub fn Archive.expect_as_if_on_time(self) {
  var timely = Archive {}
  for file in @files.sorted_by(file => file.effective) {
    timely.dimension.load(file.effective, file.rows, band)
  }

  expect @dimension.customers().sorted() == timely.dimension.customers().sorted()
  for customer in @dimension.customers() {
    expect @tiers(customer) == timely.tiers(customer)
    expect @last_loaded(customer) == timely.last_loaded(customer)
  }
}

// All that a Dimension holds, in a form that has `==`. A cleared profile's id isn't its key.
pub data Contents<Bands> {
  ids: List<ProfileKey<Bands>>,
  bands: List<Bands>,
  customers: List<SavedCustomer<Text, Bands>>,
}

pub fn contents<Bands: Key + Copy + Owned>(dimension: Dimension<Text, Bands>) -> Contents<Bands> {
  saved = dimension.stand_in()
  Contents { ids: saved.profiles.ids(), bands: saved.profiles.values, customers: saved.customers }
}

pub fn Archive.contents(self) -> Contents<Text> { contents(@dimension) }
