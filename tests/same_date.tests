// Two changes to one customer on one date.

import profiles { ProfileKey, Refusal }
import time { Date }
import ../helpers { feb_1, jan_1, jan_15, mar_1, with_ann }

test "new bands take the place of a version of their date, whose profile keeps its key" {
  var archive = with_ann([(jan_1, "silver"), (feb_1, "gold"), (feb_1, "platinum")])
  expect archive.links("Ann") == [(0, jan_1, feb_1), (2, feb_1, none)]
  expect archive.dimension.bands_of(ProfileKey<Text>.from_number(1)) == "gold"

  archive.load(mar_1, [("Bo", "gold")])
  expect archive.links("Bo") == [(1, mar_1, none)]
}

test "a change that's taken back opens the version before again, however often that's run" {
  var archive = with_ann([(jan_1, "silver")])
  for _ in 0..2 {
    archive.load(feb_1, [("Ann", "gold")])
    archive.load(feb_1, [("Ann", "silver")])
    expect archive.links("Ann") == [(0, jan_1, none)]
    expect archive.last_loaded("Ann") == feb_1
    expect archive.listed() == [(0, "silver"), (1, "gold")]
  }
}

test "the date of a change that was taken back still makes an earlier change late" {
  var archive = with_ann([(jan_1, "silver"), (feb_1, "gold"), (feb_1, "silver")])
  for date in [jan_15, jan_1] {
    expect archive.load(date, [("Ann", "gold")]) fails Refusal.late(0, feb_1)
  }

  archive.load(feb_1, [("Ann", "gold")])
  expect archive.links("Ann") == [(0, jan_1, feb_1), (1, feb_1, none)]
}

test "a first version is replaced too" {
  archive = with_ann([(jan_1, "silver"), (jan_1, "gold")])
  expect archive.links("Ann") == [(1, jan_1, none)]
  expect archive.dimension.key_on("Ann", Date { year: 2025, month: 12, day: 31 }) is none
  expect archive.dimension.bands_of(ProfileKey<Text>.from_number(0)) == "silver"
}

test "a version can't be replaced after a later load, even one that changed nothing" {
  var archive = with_ann([(jan_1, "silver"), (feb_1, "gold"), (mar_1, "gold")])
  expect archive.load(feb_1, [("Ann", "platinum")]) fails Refusal.late(0, mar_1)
  expect archive.links("Ann") == [(0, jan_1, feb_1), (1, feb_1, none)]
  expect archive.dimension.key_of("platinum") is none
}
