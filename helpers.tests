// The helpers that tests share. To write a new test, start from an Archive, such as
// `with_january()`.

import json { Json }
import time { Date }
import ./profiles { Dimension, File, KeyChange, Row }

pub const jan_1 = Date { year: 2026, month: 1, day: 1 }
pub const jan_10 = Date { ..jan_1, day: 10 }
pub const feb_1 = Date { ..jan_1, month: 2 }
pub const feb_10 = Date { ..feb_1, day: 10 }
pub const mar_1 = Date { ..jan_1, month: 3 }
pub const apr_1 = Date { ..jan_1, month: 4 }
pub const may_1 = Date { ..jan_1, month: 5 }

pub fn march(day: Int) -> Date { Date.of(2026, 3, day) else panic("March has 31 days") }

// A Dimension whose bands are a tier alone, and the files that went into it.
pub data Archive {
  dimension: Dimension<Text, Text> = Dimension.new(),
  files: List<File<Text, Text>> = [],
}

pub data NoTier {}
data Warehouse is Json { dimension: Dimension<Text, Text> }

// The customer, first day, end, old key and new key of an entry in a report.
pub type Entry = (Text, Date, Date?, u64?, u64)

pub fn band(tier: Text) -> Text {
  if tier.is_empty() { fail NoTier {} }
  tier
}

pub fn rows_of(pairs: [(Str, Str)]) -> List<Row<Text, Text>> {
  pairs.map(((customer, tier)) => Row<Text, Text> { customer, values: tier })
}

pub fn entries(report: [KeyChange<Text, Text>]) -> List<Entry> {
  report.map(change => {
    (change.customer, change.from, change.until, change.old_key?.number(), change.new_key.number())
  })
}

// There are few of each, so that generated files often share customers, tiers and dates.
pub type Name = ann | bo | cy
pub type Tier = silver | gold | platinum
pub type Month = Int where 1 <= it <= 5
pub data Drawn { month: Month, tiers: Map<Name, Tier> }

pub fn Drawn.file(self) -> File<Text, Text> {
  File {
    effective: Date { ..jan_1, month: @month },
    rows: @tiers.map((customer, tier) => Row<Text, Text> {
      customer: customer.name,
      values: tier.name,
    }),
  }
}

// Ann and Bo are silver from 1 January.
pub fn with_january() -> Archive {
  var archive = Archive {}
  archive.load(jan_1, [("Ann", "silver"), ("Bo", "silver")])
  archive
}

// Returns whether the rows were accepted.
pub fn Archive.try_load(edit self, effective: Date, rows: [Row<Text, Text>]) -> Bool {
  @dimension.load(effective, rows, band) catch _ { return false }
  true
}

pub fn Archive.load(edit self, effective: Date, rows: [(Str, Str)]) {
  expect @try_load(effective, rows_of(rows))
  @files.push(File { effective, rows: rows_of(rows) })
}

// Keeps a file under its right date, and returns whether it was accepted under the one that's
// typed.
pub fn Archive.load_as(edit self, typed: Date, right: Date, rows: [(Str, Str)]) -> Bool {
  @files.push(File { effective: right, rows: rows_of(rows) })
  @try_load(typed, rows_of(rows))
}

// Returns the report's entries, and the customers who start later.
pub fn Archive.redate(edit self, typed: Date, right: Date) -> (List<Entry>, List<Text>) {
  report = @dimension.redate(typed, right, @files, band)
  (entries(report.changes), report.starts_later)
}

pub fn Archive.correct(edit self, from: Date, until: Date?, rows: [(Str, Str)]) {
  _ = @dimension.correct(from, until, rows_of(rows), band)
}

pub fn Archive.load_late(edit self, effective: Date, rows: [(Str, Str)]) -> List<Entry> {
  report = @dimension.load_late(effective, rows_of(rows), @files, band)
  @files.push(File { effective, rows: rows_of(rows) })
  entries(report)
}

// Returns each of a customer's tiers with its first day. It lasts until the next, or is open.
pub fn Archive.tiers(self, customer: Str) -> List<(Text, Date)> {
  @dimension.versions(customer).map(version => {
    (copy @dimension.bands_of(version.key) else panic("it resolves"), version.from)
  })
}

// Compares every customer with what plain loads of the files give, in the order of their dates.
pub fn Archive.expect_as_if_on_time(self) {
  var timely = Archive {}
  for file in @files.sorted_by(file => file.effective) {
    timely.dimension.load(file.effective, file.rows, band)
  }

  expect @dimension.customers().sorted() == timely.dimension.customers().sorted()
  for customer in @dimension.customers() {
    expect @tiers(customer) == timely.tiers(customer)
    expect @dimension.last_loaded(customer) == timely.dimension.last_loaded(customer)
  }
}

// A Dimension has no `==`, so this gives all that one holds.
pub fn Archive.contents(self) -> Text { json.encode(Warehouse { dimension: @dimension }) }
