// Two changes to one customer on one date. The bands are a tier alone.

import profiles { Dimension, ProfileKey, Refusal, Row }
import time { Date }

const jan_1 = Date { year: 2026, month: 1, day: 1 }
const feb_1 = Date { year: 2026, month: 2, day: 1 }
const mar_1 = Date { year: 2026, month: 3, day: 1 }

fn load(edit dimension: Dimension<Text, Text>, customer: Str, date: Date, tier: Str) {
  dimension.load(date, [Row<Text, Text> { customer, values: tier }], v => v)
}

fn with_ann(loads: [(Date, Str)]) -> Dimension<Text, Text> {
  var dimension = Dimension<Text, Text>.new()
  for (date, tier) in loads { load(edit dimension, "Ann", date, tier) }
  dimension
}

fn links(dimension: Dimension<Text, Text>, customer: Str) -> List<(u64, Date, Date?)> {
  dimension.versions(customer).map(version => (version.key.number(), version.from, version.until))
}

fn tiers(dimension: Dimension<Text, Text>) -> List<Text> {
  dimension.keys().filter_map(key => copy dimension.bands_of(key))
}

test "new bands take the place of a version of their date, whose profile keeps its key" {
  var dimension = with_ann([(jan_1, "silver"), (feb_1, "gold"), (feb_1, "platinum")])
  expect links(dimension, "Ann") == [(0, jan_1, feb_1), (2, feb_1, none)]
  expect dimension.bands_of(ProfileKey<Text>.from_number(1)) == "gold"

  load(edit dimension, "Bo", mar_1, "gold")
  expect links(dimension, "Bo") == [(1, mar_1, none)]
}

test "a change that's taken back opens the version before again, however often that's run" {
  var dimension = with_ann([(jan_1, "silver")])
  for _ in 0..2 {
    load(edit dimension, "Ann", feb_1, "gold")
    load(edit dimension, "Ann", feb_1, "silver")
    expect links(dimension, "Ann") == [(0, jan_1, none)]
    expect dimension.last_loaded("Ann") == feb_1
    expect tiers(dimension) == ["silver", "gold"]
  }
}

test "the date of a change that was taken back still makes an earlier change late" {
  var dimension = with_ann([(jan_1, "silver"), (feb_1, "gold"), (feb_1, "silver")])
  for date in [Date { ..jan_1, day: 15 }, jan_1] {
    expect load(edit dimension, "Ann", date, "gold") fails Refusal.late(0, feb_1)
  }

  load(edit dimension, "Ann", feb_1, "gold")
  expect links(dimension, "Ann") == [(0, jan_1, feb_1), (1, feb_1, none)]
}

test "a first version is replaced too" {
  dimension = with_ann([(jan_1, "silver"), (jan_1, "gold")])
  expect links(dimension, "Ann") == [(1, jan_1, none)]
  expect dimension.key_on("Ann", Date { year: 2025, month: 12, day: 31 }) is none
  expect dimension.bands_of(ProfileKey<Text>.from_number(0)) == "silver"
}

test "a version can't be replaced after a later load, even one that changed nothing" {
  var dimension = with_ann([(jan_1, "silver"), (feb_1, "gold"), (mar_1, "gold")])
  expect load(edit dimension, "Ann", feb_1, "platinum") fails Refusal.late(0, mar_1)
  expect links(dimension, "Ann") == [(0, jan_1, feb_1), (1, feb_1, none)]
  expect dimension.key_of("platinum") is none
}
