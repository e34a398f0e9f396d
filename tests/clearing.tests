// Clearing out unused profiles.

import json
import profiles { Dimension, ProfileKey, Refusal, Saved }
import ../helpers { Archive, Warehouse, apr_1, feb_1, jan_1, mar_1, with_ann }

// Gold has key 1, and no version uses it.
fn with_gold_unused() -> Archive {
  with_ann([(jan_1, "silver"), (feb_1, "gold"), (feb_1, "silver")])
}

test "a profile that a load left unused is cleared, once" {
  var archive = with_gold_unused()
  expect archive.clear() == [(1, "gold")]
  expect archive.listed() == [(0, "silver")] and archive.dimension.key_of("gold") is none
  expect archive.dimension.bands_of(ProfileKey<Text>.from_number(1)) is none
  expect archive.links("Ann") == [(0, jan_1, none)] and archive.last_loaded("Ann") == feb_1

  before = archive.contents()
  expect archive.clear().is_empty() and archive.contents() == before
}

test "there's nothing to clear before any load, or while a version that has ended uses a profile" {
  var archive = Archive {}
  expect archive.clear().is_empty()

  archive.load(jan_1, [("Ann", "silver")])
  archive.load(feb_1, [("Ann", "gold")])
  before = archive.contents()
  expect archive.clear().is_empty() and archive.contents() == before
  expect archive.listed() == [(0, "silver"), (1, "gold")]
}

test "the cleared profiles and the rest both keep the order that they were listed in" {
  var archive = Archive {}
  rows = [("Ann", "silver"), ("Bo", "gold"), ("Cy", "platinum"), ("Di", "bronze")]
  archive.load(jan_1, rows)
  _ = archive.correct(jan_1, none, [("Cy", "silver"), ("Bo", "bronze")])
  expect archive.listed() == [(0, "silver"), (1, "gold"), (2, "platinum"), (3, "bronze")]

  expect archive.clear() == [(1, "gold"), (2, "platinum")]
  expect archive.listed() == [(0, "silver"), (3, "bronze")]
  expect ["Ann", "Cy"].all(customer => archive.dimension.bands_on(customer, jan_1) == "silver")
  expect ["Bo", "Di"].all(customer => archive.dimension.bands_on(customer, jan_1) == "bronze")
}

test "a profile stays until its last customer has left it" {
  var archive = Archive {}
  archive.load(jan_1, [("Ann", "gold"), ("Bo", "gold")])
  _ = archive.correct(jan_1, none, [("Ann", "silver")])
  expect archive.clear().is_empty()

  _ = archive.correct(jan_1, none, [("Bo", "silver")])
  expect archive.clear() == [(0, "gold")] and archive.listed() == [(1, "silver")]
}

test "a correction that's taken back leaves a profile to clear, and loads carry on" {
  var archive = with_ann([(jan_1, "silver"), (mar_1, "silver")])
  _ = archive.correct(feb_1, mar_1, [("Ann", "gold")])
  expect archive.clear().is_empty()

  _ = archive.correct(feb_1, mar_1, [("Ann", "silver")])
  expect archive.clear() == [(1, "gold")]

  archive.load(apr_1, [("Ann", "silver")])
  expect archive.links("Ann") == [(0, jan_1, none)]
}

test "a cleared key is never given to other bands, and its own bands get it back" {
  var archive = with_gold_unused()
  _ = archive.clear()
  archive.load(mar_1, [("Ann", "platinum")])
  expect archive.listed() == [(0, "silver"), (2, "platinum")]

  if each(true, false) {
    archive.load(apr_1, [("Bo", "gold")])
  } else {
    _ = archive.correct(apr_1, none, [("Bo", "gold")])
  }

  expect archive.listed() == [(0, "silver"), (1, "gold"), (2, "platinum")]
  expect archive.links("Bo") == [(1, apr_1, none)] and archive.clear().is_empty()
}

test "a load or a correction that's refused doesn't bring a cleared profile back" {
  var archive = with_gold_unused()
  _ = archive.clear()
  rows = [("Bo", "gold"), ("Ann", "gold")]
  expect archive.load(jan_1, rows) fails Refusal.late(1, feb_1)
  expect archive.correct(jan_1, feb_1, rows) fails :nothing_follows(0, feb_1)
  expect archive.listed() == [(0, "silver")]
}

test "a restart keeps cleared profiles cleared, and other unused ones listed" {
  var archive = with_gold_unused()
  _ = archive.clear()
  archive.load(feb_1, [("Ann", "bronze")])
  archive.load(feb_1, [("Ann", "silver")])

  archive.restart(each(true, false))
  expect archive.listed() == [(0, "silver"), (2, "bronze")]
    and archive.dimension.key_of("gold") is none
  expect archive.clear() == [(2, "bronze")]

  // The highest key has been cleared too, and still isn't given out again.
  archive.restart(each(true, false))
  archive.load(mar_1, [("Ann", "platinum"), ("Bo", "gold")])
  expect archive.listed() == [(0, "silver"), (1, "gold"), (3, "platinum")]
}

// Users keep files in this layout, so a later version of the package has to read it too.
const gold_cleared: Text = `{"dimension":{"profiles":[[[[0,0],"silver"],[[1,1],"gold"]],[]],`
  + `"customers":[{"customer":"Ann","versions":[{"key":[0,0],"from":"2026-01-01"}],`
  + `"last_loaded":"2026-02-01"}]}}`

test "a cleared profile is saved under the next id of its slot" {
  var archive = with_gold_unused()
  _ = archive.clear()
  expect json.encode(Warehouse { dimension: archive.dimension }) == gold_cleared

  archive.dimension = json.decode<Warehouse>(gold_cleared).dimension
  expect archive.listed() == [(0, "silver")]
}

test "saved data with a cleared profile is refused if it breaks a rule" {
  (good, bad) = each(
    (`"gold"`, `"silver"`),  // A cleared profile has the bands of another.
    (`[1,1]`, `[1,2]`),  // An id is neither a key nor a cleared one.
    (`"key":[0,0]`, `"key":[1,1]`),  // A version has a cleared profile's id, which isn't a key.
    (`]],[]]`, `]],[[2,0]]]`),  // A key was given out, and its bands are gone.
    (`[[0,0],"silver"],[[1,1],"gold"]`, `[[1,1],"gold"],[[0,0],"silver"]`),  // It's out of order.
  )

  expect gold_cleared.contains(good)
  expect json.try_decode<Warehouse>(gold_cleared.replace(good, bad)) is none
}

test "README.md's way to undo a load lists just the cleared profiles that it needs again" {
  earlier = with_ann([(jan_1, "silver")])
  var archive = copy earlier
  for tier in ["gold", "platinum"] { archive.load(jan_1, [("Ann", tier)]) }
  expect archive.clear() == [(0, "silver"), (1, "gold")]

  mixed = Saved {
    profiles: archive.dimension.stand_in().profiles,
    customers: earlier.dimension.stand_in().customers,
  }

  undone = Dimension<Text, Text>.from_stand_in(mixed) else panic("every key is remembered")
  archive.dimension = undone
  expect archive.links("Ann") == earlier.links("Ann")
  expect archive.listed() == [(0, "silver"), (2, "platinum")]

  archive.load(feb_1, [("Ann", "bronze")])
  expect archive.dimension.key_of("bronze")?.number() == 3
}

test "code that takes a Saved apart and builds it again still builds, and keeps a clearing" {
  var archive = with_gold_unused()
  _ = archive.clear()
  Saved { profiles, customers } = archive.dimension.stand_in()
  rebuilt = Dimension<Text, Text>.from_stand_in(Saved { profiles, customers })
  archive.dimension = rebuilt else panic("it reads back")
  expect archive.listed() == [(0, "silver")]
}
