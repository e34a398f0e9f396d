// Corrections of the past. The bands are a tier alone.

import bytes { Bytes }
import json { Json }
import profiles { CorrectionRefusal, Dimension, File, Refusal, Row }
import time { Date }

const jan_1 = Date { year: 2026, month: 1, day: 1 }
const jan_15 = Date { ..jan_1, day: 15 }
const jan_31 = Date { ..jan_1, day: 31 }
const feb_1 = Date { ..jan_1, month: 2 }
const feb_15 = Date { ..feb_1, day: 15 }
const mar_1 = Date { ..jan_1, month: 3 }
const apr_1 = Date { ..jan_1, month: 4 }
const apr_15 = Date { ..apr_1, day: 15 }
const mistyped = Date { ..feb_1, year: 2062 }

data NoTier {}
data Warehouse is Json, Bytes { dimension: Dimension<Text, Text> }

fn band(tier: Text) -> Text {
  if tier.is_empty() { fail NoTier {} }
  tier
}

fn rows_of(pairs: [(Str, Str)]) -> List<Row<Text, Text>> {
  pairs.map(((customer, tier)) => Row<Text, Text> { customer, values: tier })
}

fn load(edit dimension: Dimension<Text, Text>, date: Date, rows: [(Str, Str)]) {
  dimension.load(date, rows_of(rows), band)
}

// Returns the customer, first day, end, old key and new key of each entry in the report.
fn correct(
  edit dimension: Dimension<Text, Text>,
  from: Date,
  until: Date?,
  rows: [(Str, Str)],
) -> List<(Text, Date, Date?, u64?, u64)> {
  dimension.correct(from, until, rows_of(rows), band).map(change => {
    (change.customer, change.from, change.until, change.old_key?.number(), change.new_key.number())
  })
}

fn with_ann(loads: [(Date, Str)]) -> Dimension<Text, Text> {
  var dimension = Dimension<Text, Text>.new()
  for (date, tier) in loads { load(edit dimension, date, [("Ann", tier)]) }
  dimension
}

fn links(dimension: Dimension<Text, Text>, customer: Str) -> List<(u64, Date, Date?)> {
  dimension.versions(customer).map(version => (version.key.number(), version.from, version.until))
}

fn tiers(dimension: Dimension<Text, Text>) -> List<Text> {
  dimension.keys().filter_map(key => copy dimension.bands_of(key))
}

// A Dimension has no `==`, so this gives all that one holds.
fn contents(dimension: Dimension<Text, Text>) -> Text { json.encode(Warehouse { dimension }) }

test "a correction puts other bands between two loads, and changes nothing the second time" {
  var dimension = with_ann([(jan_1, "silver"), (mar_1, "silver")])
  expect correct(edit dimension, feb_1, mar_1, [("Ann", "gold")]) == [("Ann", feb_1, mar_1, 0, 1)]
  expect links(dimension, "Ann") == [(0, jan_1, feb_1), (1, feb_1, mar_1), (0, mar_1, none)]
  expect dimension.last_loaded("Ann") == mar_1

  before = contents(dimension)
  expect correct(edit dimension, feb_1, mar_1, [("Ann", "gold")]).is_empty()
  expect contents(dimension) == before
}

test "late rows are judged by the corrected history, and a correction can be taken back" {
  var dimension = with_ann([(jan_1, "silver"), (mar_1, "silver")])
  _ = correct(edit dimension, feb_1, mar_1, [("Ann", "gold")])
  before = contents(dimension)
  expect load(edit dimension, feb_1, [("Ann", "silver")]) fails Refusal.late(0, mar_1)
  load(edit dimension, feb_15, [("Ann", "gold")])
  expect contents(dimension) == before

  expect correct(edit dimension, feb_1, mar_1, [("Ann", "silver")]) == [("Ann", feb_1, mar_1, 1, 0)]
  expect links(dimension, "Ann") == [(0, jan_1, none)]
  expect tiers(dimension) == ["silver", "gold"]
}

test "a correction across several versions cuts, drops and joins them, and is saved like a load" {
  var dimension =
    with_ann([(jan_1, "silver"), (feb_1, "gold"), (mar_1, "platinum"), (apr_1, "silver")])

  expect correct(edit dimension, jan_15, apr_15, [("Ann", "gold")])
    == [("Ann", jan_15, feb_1, 0, 1), ("Ann", mar_1, apr_1, 2, 1), ("Ann", apr_1, apr_15, 0, 1)]

  warehouse = Warehouse { dimension }
  from_json = json.decode<Warehouse>(json.encode(warehouse))
  from_bytes = bytes.try_decode<Warehouse>(bytes.encode(warehouse)) else panic("it reads back")
  for kept in [dimension, from_json.dimension, from_bytes.dimension] {
    expect links(kept, "Ann") == [(0, jan_1, jan_15), (1, jan_15, apr_15), (0, apr_15, none)]
    expect kept.last_loaded("Ann") == apr_15
    expect tiers(kept) == ["silver", "gold", "platinum"]
  }
}

test "a correction with no end undoes a mistyped date" {
  var dimension = with_ann([(jan_1, "silver")])
  load(edit dimension, mistyped, [("Ann", "gold"), ("Bo", "platinum")])
  load(edit dimension, mar_1, [("Cy", "silver")])
  expect correct(edit dimension, feb_1, none, [("Ann", "gold"), ("Bo", "platinum")])
    == [("Ann", feb_1, mistyped, 0, 1), ("Bo", feb_1, mistyped, none, 2)]
  expect links(dimension, "Ann") == [(0, jan_1, feb_1), (1, feb_1, none)]
  expect links(dimension, "Bo") == [(2, feb_1, none)]
  expect dimension.last_loaded("Ann") == feb_1 and dimension.last_loaded("Bo") == feb_1
  expect links(dimension, "Cy") == [(0, mar_1, none)] and dimension.last_loaded("Cy") == mar_1

  load(edit dimension, mar_1, [("Ann", "silver")])
  expect links(dimension, "Ann") == [(0, jan_1, feb_1), (1, feb_1, mar_1), (0, mar_1, none)]
}

test "a period may begin before the first version, but has to reach it" {
  var dimension = with_ann([(mar_1, "gold")])
  expect correct(edit dimension, feb_1, mar_1, [("Ann", "gold")])
    == [("Ann", feb_1, mar_1, none, 0)]
  expect links(dimension, "Ann") == [(0, feb_1, none)]

  rows = [("Ann", "silver")]
  expect correct(edit dimension, jan_1, jan_31, rows) fails :nothing_follows(0, jan_31)
  expect dimension.key_of("silver") is none

  expect correct(edit dimension, jan_1, feb_1, rows) == [("Ann", jan_1, feb_1, none, 1)]
  expect links(dimension, "Ann") == [(1, jan_1, feb_1), (0, feb_1, none)]
  expect dimension.last_loaded("Ann") == mar_1
}

test "a lookup's failure comes before the period's, then the rows', and none changes anything" {
  var dimension = with_ann([(jan_1, "silver")])
  expect correct(edit dimension, feb_1, feb_1, []) fails :empty_period(feb_1, feb_1)
  expect correct(edit dimension, feb_1, feb_1, [("Ann", "")]) fails NoTier {}
  expect correct(edit dimension, feb_1, jan_1, [("Bo", "gold")]) fails :empty_period(feb_1, jan_1)

  with_stranger = [("Ann", "gold"), ("Bo", "gold")]
  expect correct(edit dimension, feb_1, mar_1, with_stranger) fails :nothing_follows(1, mar_1)

  with_conflict = [("Ann", "gold"), ("Ann", "gold"), ("Ann", "platinum")]
  expect correct(edit dimension, feb_1, mar_1, with_conflict) fails :conflicting(2)
  expect tiers(dimension) == ["silver"] and dimension.customers() == ["Ann"]
  expect links(dimension, "Ann") == [(0, jan_1, none)] and dimension.last_loaded("Ann") == jan_1
}

test "a correction with no end adds customers and profiles in the order of its rows" {
  var dimension = with_ann([(jan_1, "silver")])
  rows = [("Bo", "platinum"), ("Ann", "gold"), ("Bo", "platinum")]
  expect correct(edit dimension, feb_1, none, rows)
    == [("Bo", feb_1, none, none, 1), ("Ann", feb_1, none, 0, 2)]
  expect tiers(dimension) == ["silver", "platinum", "gold"]
  expect dimension.customers() == ["Ann", "Bo"]
}

test "an end moves the last loaded date on, even if no day changed" {
  var dimension = with_ann([(jan_1, "silver")])
  expect correct(edit dimension, feb_1, mar_1, [("Ann", "silver")]).is_empty()
  expect links(dimension, "Ann") == [(0, jan_1, none)] and dimension.last_loaded("Ann") == mar_1
}

// Bo and Di miss March, Cy and Di are new in February, and Ed misses February.
const january: List<(Str, Str)> = [("Ann", "silver"), ("Bo", "silver"), ("Ed", "silver")]
const february: List<(Str, Str)> = [("Ann", "gold"), ("Bo", "gold"), ("Cy", "gold"), ("Di", "gold")]
const march: List<(Str, Str)> = [("Ann", "silver"), ("Cy", "platinum"), ("Ed", "gold")]

fn with_files(files: [(Date, List<(Str, Str)>)]) -> Dimension<Text, Text> {
  var dimension = Dimension<Text, Text>.new()
  for (date, rows) in files { load(edit dimension, date, rows) }
  dimension
}

fn expect_as_if_in_order(dimension: Dimension<Text, Text>) {
  in_order = with_files([(jan_1, january), (feb_1, february), (mar_1, march)])
  for customer in in_order.customers() {
    expect dimension.last_loaded(customer) == in_order.last_loaded(customer)
    for date in [jan_1, jan_31, feb_1, feb_15, mar_1, mistyped] {
      expect dimension.bands_on(customer, date) == in_order.bands_on(customer, date)
    }
  }
}

test "README.md's way to put in a late file is as good as loading it on time" {
  var dimension = with_files([(jan_1, january), (mar_1, march)])
  files = [File { effective: mar_1, rows: rows_of(march) }]
  report = dimension.load_late(feb_1, rows_of(february), files, band)
  expect report.map(change => change.customer) == ["Ann", "Bo", "Cy", "Di"]
  expect_as_if_in_order(dimension)
}

test "after a correction with no end, the load that it discarded can be run again" {
  var dimension = with_files([(jan_1, january), (mar_1, march)])
  if each(true, false) { load(edit dimension, mistyped, february) }
  _ = correct(edit dimension, feb_1, none, february)
  load(edit dimension, mar_1, march)
  expect_as_if_in_order(dimension)
}

expect "{CorrectionRefusal.empty_period(feb_1, jan_1)}"
  == "the period's end, 2026-01-01, isn't after its first day, 2026-02-01"

expect "{CorrectionRefusal.conflicting(2)}"
  == "rows[2] puts a customer in other bands than an earlier row does"

expect "{CorrectionRefusal.nothing_follows(1, mar_1)}"
  == "rows[1] is for a customer who has no version on 2026-03-01, when the period ends"
