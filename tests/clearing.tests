// Clearing out unused profiles. The bands are a tier alone.

import bytes { Bytes }
import json { Json }
import profiles { Dimension, ProfileKey, Refusal, Row, Saved }
import time { Date }

const jan_1 = Date { year: 2026, month: 1, day: 1 }
const feb_1 = Date { ..jan_1, month: 2 }
const mar_1 = Date { ..jan_1, month: 3 }
const apr_1 = Date { ..jan_1, month: 4 }

data Warehouse is Json, Bytes { dimension: Dimension<Text, Text> }

fn rows_of(pairs: [(Str, Str)]) -> List<Row<Text, Text>> {
  pairs.map(((customer, tier)) => Row<Text, Text> { customer, values: tier })
}

fn load(edit dimension: Dimension<Text, Text>, date: Date, rows: [(Str, Str)]) {
  dimension.load(date, rows_of(rows), tier => tier)
}

fn correct(edit dimension: Dimension<Text, Text>, from: Date, until: Date?, rows: [(Str, Str)]) {
  _ = dimension.correct(from, until, rows_of(rows), tier => tier)
}

fn clear(edit dimension: Dimension<Text, Text>) -> List<(u64, Text)> {
  dimension.clear_unused_profiles().map(profile => (profile.key.number(), profile.bands))
}

fn with_ann(loads: [(Date, Str)]) -> Dimension<Text, Text> {
  var dimension = Dimension<Text, Text>.new()
  for (date, tier) in loads { load(edit dimension, date, [("Ann", tier)]) }
  dimension
}

fn listed(dimension: Dimension<Text, Text>) -> List<(u64, Text)> {
  dimension.keys().map(key => {
    (key.number(), copy dimension.bands_of(key) else panic("a listed key resolves"))
  })
}

fn links(dimension: Dimension<Text, Text>, customer: Str) -> List<(u64, Date, Date?)> {
  dimension.versions(customer).map(version => (version.key.number(), version.from, version.until))
}

// A Dimension has no `==`, so this gives all that one holds.
fn contents(dimension: Dimension<Text, Text>) -> Text { json.encode(Warehouse { dimension }) }

// Gold has key 1, and no version uses it.
fn with_gold_unused() -> Dimension<Text, Text> {
  with_ann([(jan_1, "silver"), (feb_1, "gold"), (feb_1, "silver")])
}

test "a profile that a load left unused is cleared, once" {
  var dimension = with_gold_unused()
  expect clear(edit dimension) == [(1, "gold")]
  expect listed(dimension) == [(0, "silver")] and dimension.key_of("gold") is none
  expect dimension.bands_of(ProfileKey<Text>.from_number(1)) is none
  expect links(dimension, "Ann") == [(0, jan_1, none)] and dimension.last_loaded("Ann") == feb_1

  before = contents(dimension)
  expect clear(edit dimension).is_empty() and contents(dimension) == before
}

test "there's nothing to clear before any load, or while a version that has ended uses a profile" {
  var dimension = Dimension<Text, Text>.new()
  expect clear(edit dimension).is_empty()

  load(edit dimension, jan_1, [("Ann", "silver")])
  load(edit dimension, feb_1, [("Ann", "gold")])
  before = contents(dimension)
  expect clear(edit dimension).is_empty() and contents(dimension) == before
  expect listed(dimension) == [(0, "silver"), (1, "gold")]
}

test "the cleared profiles and the rest both keep the order that they were listed in" {
  var dimension = Dimension<Text, Text>.new()
  rows = [("Ann", "silver"), ("Bo", "gold"), ("Cy", "platinum"), ("Di", "bronze")]
  load(edit dimension, jan_1, rows)
  correct(edit dimension, jan_1, none, [("Cy", "silver"), ("Bo", "bronze")])
  expect listed(dimension) == [(0, "silver"), (1, "gold"), (2, "platinum"), (3, "bronze")]

  expect clear(edit dimension) == [(1, "gold"), (2, "platinum")]
  expect listed(dimension) == [(0, "silver"), (3, "bronze")]
  expect ["Ann", "Cy"].all(customer => dimension.bands_on(customer, jan_1) == "silver")
  expect ["Bo", "Di"].all(customer => dimension.bands_on(customer, jan_1) == "bronze")
}

test "a profile stays until its last customer has left it" {
  var dimension = Dimension<Text, Text>.new()
  load(edit dimension, jan_1, [("Ann", "gold"), ("Bo", "gold")])
  correct(edit dimension, jan_1, none, [("Ann", "silver")])
  expect clear(edit dimension).is_empty()

  correct(edit dimension, jan_1, none, [("Bo", "silver")])
  expect clear(edit dimension) == [(0, "gold")] and listed(dimension) == [(1, "silver")]
}

test "a correction that's taken back leaves a profile to clear, and loads carry on" {
  var dimension = with_ann([(jan_1, "silver"), (mar_1, "silver")])
  correct(edit dimension, feb_1, mar_1, [("Ann", "gold")])
  expect clear(edit dimension).is_empty()

  correct(edit dimension, feb_1, mar_1, [("Ann", "silver")])
  expect clear(edit dimension) == [(1, "gold")]

  load(edit dimension, apr_1, [("Ann", "silver")])
  expect links(dimension, "Ann") == [(0, jan_1, none)]
}

test "a cleared key is never given to other bands, and its own bands get it back" {
  var dimension = with_gold_unused()
  _ = clear(edit dimension)
  load(edit dimension, mar_1, [("Ann", "platinum")])
  expect listed(dimension) == [(0, "silver"), (2, "platinum")]

  if each(true, false) {
    load(edit dimension, apr_1, [("Bo", "gold")])
  } else {
    correct(edit dimension, apr_1, none, [("Bo", "gold")])
  }

  expect listed(dimension) == [(0, "silver"), (1, "gold"), (2, "platinum")]
  expect links(dimension, "Bo") == [(1, apr_1, none)] and clear(edit dimension).is_empty()
}

test "a load or a correction that's refused doesn't bring a cleared profile back" {
  var dimension = with_gold_unused()
  _ = clear(edit dimension)
  rows = [("Bo", "gold"), ("Ann", "gold")]
  expect load(edit dimension, jan_1, rows) fails Refusal.late(1, feb_1)
  expect correct(edit dimension, jan_1, feb_1, rows) fails :nothing_follows(0, feb_1)
  expect listed(dimension) == [(0, "silver")]
}

fn restarted(dimension: Dimension<Text, Text>, is_json: Bool) -> Dimension<Text, Text> {
  if is_json { return json.decode<Warehouse>(contents(dimension)).dimension }
  file = bytes.encode(Warehouse { dimension })
  (bytes.try_decode<Warehouse>(file) else panic("it reads back")).dimension
}

test "a restart keeps cleared profiles cleared, and other unused ones listed" {
  var before = with_gold_unused()
  _ = clear(edit before)
  load(edit before, feb_1, [("Ann", "bronze")])
  load(edit before, feb_1, [("Ann", "silver")])

  var dimension = restarted(before, each(true, false))
  expect listed(dimension) == [(0, "silver"), (2, "bronze")] and dimension.key_of("gold") is none
  expect clear(edit dimension) == [(2, "bronze")]

  // The highest key has been cleared too, and still isn't given out again.
  dimension = restarted(dimension, each(true, false))
  load(edit dimension, mar_1, [("Ann", "platinum"), ("Bo", "gold")])
  expect listed(dimension) == [(0, "silver"), (1, "gold"), (3, "platinum")]
}

// Users keep files in this layout, so a later version of the package has to read it too.
const gold_cleared: Text = `{"dimension":{"profiles":[[[[0,0],"silver"],[[1,1],"gold"]],[]],`
  + `"customers":[{"customer":"Ann","versions":[{"key":[0,0],"from":"2026-01-01"}],`
  + `"last_loaded":"2026-02-01"}]}}`

test "a cleared profile is saved under the next id of its slot" {
  var dimension = with_gold_unused()
  _ = clear(edit dimension)
  expect contents(dimension) == gold_cleared
  expect listed(json.decode<Warehouse>(gold_cleared).dimension) == [(0, "silver")]
}

test "saved data with a cleared profile is refused if it breaks a rule" {
  (good, bad) = each(
    (`"gold"`, `"silver"`),  // A cleared profile has the bands of another.
    (`[1,1]`, `[1,2]`),  // An id is neither a key nor a cleared one.
    (`"key":[0,0]`, `"key":[1,1]`),  // A version has a cleared profile's id, which isn't a key.
    (`]],[]]`, `]],[[2,0]]]`),  // A key was given out, and its bands are gone.
    (`[[0,0],"silver"],[[1,1],"gold"]`, `[[1,1],"gold"],[[0,0],"silver"]`),  // It's out of order.
  )

  expect gold_cleared.contains(good)
  expect json.try_decode<Warehouse>(gold_cleared.replace(good, bad)) is none
}

test "README.md's way to undo a load lists just the cleared profiles that it needs again" {
  earlier = with_ann([(jan_1, "silver")])
  var latest = copy earlier
  for tier in ["gold", "platinum"] { load(edit latest, jan_1, [("Ann", tier)]) }
  expect clear(edit latest) == [(0, "silver"), (1, "gold")]

  mixed = Saved { profiles: latest.stand_in().profiles, customers: earlier.stand_in().customers }
  var undone = Dimension<Text, Text>.from_stand_in(mixed) else panic("every key is remembered")
  expect undone.versions("Ann") == earlier.versions("Ann")
  expect listed(undone) == [(0, "silver"), (2, "platinum")]

  load(edit undone, feb_1, [("Ann", "bronze")])
  expect undone.key_of("bronze")?.number() == 3
}

test "code that takes a Saved apart and builds it again still builds, and keeps a clearing" {
  var dimension = with_gold_unused()
  _ = clear(edit dimension)
  Saved { profiles, customers } = dimension.stand_in()
  rebuilt = Dimension<Text, Text>.from_stand_in(Saved { profiles, customers })
  expect listed(rebuilt else panic("it reads back")) == [(0, "silver")]
}
