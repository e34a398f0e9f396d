// Clearing out unused profiles. The bands are a tier alone.

import json { Json }
import profiles { Dimension, ProfileKey, Refusal, Row }
import time { Date }

const jan_1 = Date { year: 2026, month: 1, day: 1 }
const feb_1 = Date { ..jan_1, month: 2 }
const mar_1 = Date { ..jan_1, month: 3 }
const apr_1 = Date { ..jan_1, month: 4 }

data Warehouse is Json { dimension: Dimension<Text, Text> }

fn rows_of(pairs: [(Str, Str)]) -> List<Row<Text, Text>> {
  pairs.map(((customer, tier)) => Row<Text, Text> { customer, values: tier })
}

fn load(edit dimension: Dimension<Text, Text>, date: Date, rows: [(Str, Str)]) {
  dimension.load(date, rows_of(rows), tier => tier)
}

fn correct(edit dimension: Dimension<Text, Text>, from: Date, until: Date?, rows: [(Str, Str)]) {
  _ = dimension.correct(from, until, rows_of(rows), tier => tier)
}

fn clear(edit dimension: Dimension<Text, Text>) -> List<(u64, Text)> {
  dimension.clear_unused_profiles().map(profile => (profile.key.number(), profile.bands))
}

fn with_ann(loads: [(Date, Str)]) -> Dimension<Text, Text> {
  var dimension = Dimension<Text, Text>.new()
  for (date, tier) in loads { load(edit dimension, date, [("Ann", tier)]) }
  dimension
}

fn listed(dimension: Dimension<Text, Text>) -> List<(u64, Text)> {
  dimension.keys().map(key => {
    (key.number(), copy dimension.bands_of(key) else panic("a listed key resolves"))
  })
}

fn links(dimension: Dimension<Text, Text>, customer: Str) -> List<(u64, Date, Date?)> {
  dimension.versions(customer).map(version => (version.key.number(), version.from, version.until))
}

// A Dimension has no `==`, so this gives all that one holds.
fn contents(dimension: Dimension<Text, Text>) -> Text { json.encode(Warehouse { dimension }) }

// Gold has key 1, and no version uses it.
fn with_gold_unused() -> Dimension<Text, Text> {
  with_ann([(jan_1, "silver"), (feb_1, "gold"), (feb_1, "silver")])
}

test "a profile that a load left unused is cleared, once" {
  var dimension = with_gold_unused()
  expect clear(edit dimension) == [(1, "gold")]
  expect listed(dimension) == [(0, "silver")] and dimension.key_of("gold") is none
  expect dimension.bands_of(ProfileKey<Text>.from_number(1)) is none
  expect links(dimension, "Ann") == [(0, jan_1, none)] and dimension.last_loaded("Ann") == feb_1

  before = contents(dimension)
  expect clear(edit dimension).is_empty() and contents(dimension) == before
}

test "there's nothing to clear before any load, or while a version that has ended uses a profile" {
  var dimension = Dimension<Text, Text>.new()
  expect clear(edit dimension).is_empty()

  load(edit dimension, jan_1, [("Ann", "silver")])
  load(edit dimension, feb_1, [("Ann", "gold")])
  before = contents(dimension)
  expect clear(edit dimension).is_empty() and contents(dimension) == before
  expect listed(dimension) == [(0, "silver"), (1, "gold")]
}

test "the cleared profiles and the rest both keep the order that they were listed in" {
  var dimension = Dimension<Text, Text>.new()
  rows = [("Ann", "silver"), ("Bo", "gold"), ("Cy", "platinum"), ("Di", "bronze")]
  load(edit dimension, jan_1, rows)
  correct(edit dimension, jan_1, none, [("Cy", "silver"), ("Bo", "bronze")])
  expect listed(dimension) == [(0, "silver"), (1, "gold"), (2, "platinum"), (3, "bronze")]

  expect clear(edit dimension) == [(1, "gold"), (2, "platinum")]
  expect listed(dimension) == [(0, "silver"), (3, "bronze")]
  expect ["Ann", "Cy"].all(customer => dimension.bands_on(customer, jan_1) == "silver")
  expect ["Bo", "Di"].all(customer => dimension.bands_on(customer, jan_1) == "bronze")
}

test "a profile stays until its last customer has left it" {
  var dimension = Dimension<Text, Text>.new()
  load(edit dimension, jan_1, [("Ann", "gold"), ("Bo", "gold")])
  correct(edit dimension, jan_1, none, [("Ann", "silver")])
  expect clear(edit dimension).is_empty()

  correct(edit dimension, jan_1, none, [("Bo", "silver")])
  expect clear(edit dimension) == [(0, "gold")] and listed(dimension) == [(1, "silver")]
}

test "a correction that's taken back leaves a profile to clear, and loads carry on" {
  var dimension = with_ann([(jan_1, "silver"), (mar_1, "silver")])
  correct(edit dimension, feb_1, mar_1, [("Ann", "gold")])
  expect clear(edit dimension).is_empty()

  correct(edit dimension, feb_1, mar_1, [("Ann", "silver")])
  expect clear(edit dimension) == [(1, "gold")]

  load(edit dimension, apr_1, [("Ann", "silver")])
  expect links(dimension, "Ann") == [(0, jan_1, none)]
}

test "a cleared key is never given to other bands, and its own bands get it back" {
  var dimension = with_gold_unused()
  _ = clear(edit dimension)
  load(edit dimension, mar_1, [("Ann", "platinum")])
  expect listed(dimension) == [(0, "silver"), (2, "platinum")]

  if each(true, false) {
    load(edit dimension, apr_1, [("Bo", "gold")])
  } else {
    correct(edit dimension, apr_1, none, [("Bo", "gold")])
  }

  expect listed(dimension) == [(0, "silver"), (1, "gold"), (2, "platinum")]
  expect links(dimension, "Bo") == [(1, apr_1, none)] and clear(edit dimension).is_empty()
}

test "a load or a correction that's refused doesn't bring a cleared profile back" {
  var dimension = with_gold_unused()
  _ = clear(edit dimension)
  rows = [("Bo", "gold"), ("Ann", "gold")]
  expect load(edit dimension, jan_1, rows) fails Refusal.late(1, feb_1)
  expect correct(edit dimension, jan_1, feb_1, rows) fails :nothing_follows(0, feb_1)
  expect listed(dimension) == [(0, "silver")]
}
