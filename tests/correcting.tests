// Corrections of the past.

import profiles { CorrectionRefusal, File, Refusal }
import time { Date }
import ../helpers {
  NoTier, apr_1, apr_15, feb_1, feb_15, february_rows, in_2062, jan_1, jan_15, jan_31, mar_1,
  march_rows, rows_of, with_ann, with_january, without_february,
}

test "a correction puts other bands between two loads, and changes nothing the second time" {
  var archive = with_ann([(jan_1, "silver"), (mar_1, "silver")])
  expect archive.correct(feb_1, mar_1, [("Ann", "gold")]) == [("Ann", feb_1, mar_1, 0, 1)]
  expect archive.links("Ann") == [(0, jan_1, feb_1), (1, feb_1, mar_1), (0, mar_1, none)]
  expect archive.last_loaded("Ann") == mar_1

  before = archive.contents()
  expect archive.correct(feb_1, mar_1, [("Ann", "gold")]).is_empty()
  expect archive.contents() == before
}

test "late rows are judged by the corrected history, and a correction can be taken back" {
  var archive = with_ann([(jan_1, "silver"), (mar_1, "silver")])
  _ = archive.correct(feb_1, mar_1, [("Ann", "gold")])
  before = archive.contents()
  expect archive.load(feb_1, [("Ann", "silver")]) fails Refusal.late(0, mar_1)
  archive.load(feb_15, [("Ann", "gold")])
  expect archive.contents() == before

  expect archive.correct(feb_1, mar_1, [("Ann", "silver")]) == [("Ann", feb_1, mar_1, 1, 0)]
  expect archive.links("Ann") == [(0, jan_1, none)]
  expect archive.listed() == [(0, "silver"), (1, "gold")]
}

test "a correction across several versions cuts, drops and joins them, and is saved like a load" {
  var archive =
    with_ann([(jan_1, "silver"), (feb_1, "gold"), (mar_1, "platinum"), (apr_1, "silver")])

  expect archive.correct(jan_15, apr_15, [("Ann", "gold")])
    == [("Ann", jan_15, feb_1, 0, 1), ("Ann", mar_1, apr_1, 2, 1), ("Ann", apr_1, apr_15, 0, 1)]

  if each(none, true, false) is some(is_json) { archive.restart(is_json) }
  expect archive.links("Ann") == [(0, jan_1, jan_15), (1, jan_15, apr_15), (0, apr_15, none)]
  expect archive.last_loaded("Ann") == apr_15
  expect archive.listed() == [(0, "silver"), (1, "gold"), (2, "platinum")]
}

test "a correction with no end discards its customers' later days, so earlier loads get in again" {
  var archive = with_ann([(jan_1, "silver")])
  archive.load(in_2062, [("Ann", "gold"), ("Bo", "platinum")])
  archive.load(mar_1, [("Cy", "silver")])
  expect archive.correct(feb_1, none, [("Ann", "gold"), ("Bo", "platinum")])
    == [("Ann", feb_1, in_2062, 0, 1), ("Bo", feb_1, in_2062, none, 2)]
  expect archive.links("Ann") == [(0, jan_1, feb_1), (1, feb_1, none)]
  expect archive.links("Bo") == [(2, feb_1, none)]
  expect archive.last_loaded("Ann") == feb_1 and archive.last_loaded("Bo") == feb_1
  expect archive.links("Cy") == [(0, mar_1, none)] and archive.last_loaded("Cy") == mar_1

  archive.load(mar_1, [("Ann", "silver")])
  expect archive.links("Ann") == [(0, jan_1, feb_1), (1, feb_1, mar_1), (0, mar_1, none)]
}

test "a period may begin before the first version, but has to reach it" {
  var archive = with_ann([(mar_1, "gold")])
  expect archive.correct(feb_1, mar_1, [("Ann", "gold")]) == [("Ann", feb_1, mar_1, none, 0)]
  expect archive.links("Ann") == [(0, feb_1, none)]

  rows = [("Ann", "silver")]
  expect archive.correct(jan_1, jan_31, rows) fails :nothing_follows(0, jan_31)
  expect archive.dimension.key_of("silver") is none

  expect archive.correct(jan_1, feb_1, rows) == [("Ann", jan_1, feb_1, none, 1)]
  expect archive.links("Ann") == [(1, jan_1, feb_1), (0, feb_1, none)]
  expect archive.last_loaded("Ann") == mar_1
}

test "a lookup's failure comes before the period's, then the rows', and none changes anything" {
  var archive = with_ann([(jan_1, "silver")])
  expect archive.correct(feb_1, feb_1, []) fails :empty_period(feb_1, feb_1)
  expect archive.correct(feb_1, feb_1, [("Ann", "")]) fails NoTier {}
  expect archive.correct(feb_1, jan_1, [("Bo", "gold")]) fails :empty_period(feb_1, jan_1)

  with_stranger = [("Ann", "gold"), ("Bo", "gold")]
  expect archive.correct(feb_1, mar_1, with_stranger) fails :nothing_follows(1, mar_1)

  with_conflict = [("Ann", "gold"), ("Ann", "gold"), ("Ann", "platinum")]
  expect archive.correct(feb_1, mar_1, with_conflict) fails :conflicting(2)
  expect archive.listed() == [(0, "silver")] and archive.dimension.customers() == ["Ann"]
  expect archive.links("Ann") == [(0, jan_1, none)] and archive.last_loaded("Ann") == jan_1
}

test "a correction with no end adds customers and profiles in the order of its rows" {
  var archive = with_ann([(jan_1, "silver")])
  rows = [("Bo", "platinum"), ("Ann", "gold"), ("Bo", "platinum")]
  expect archive.correct(feb_1, none, rows)
    == [("Bo", feb_1, none, none, 1), ("Ann", feb_1, none, 0, 2)]
  expect archive.listed() == [(0, "silver"), (1, "platinum"), (2, "gold")]
  expect archive.dimension.customers() == ["Ann", "Bo"]
}

test "an end moves the last loaded date on, even if no day changed" {
  var archive = with_ann([(jan_1, "silver")])
  expect archive.correct(feb_1, mar_1, [("Ann", "silver")]).is_empty()
  expect archive.links("Ann") == [(0, jan_1, none)] and archive.last_loaded("Ann") == mar_1
}

test "an end of 9999-12-31 makes changes late, until a correction with no end" {
  var archive = with_january()
  last_day = Date { year: 9999, month: 12, day: 31 }
  _ = archive.correct(feb_1, last_day, [("Ann", "gold")])
  rows = [("Bo", "gold"), ("Ann", "platinum")]
  expect archive.load(mar_1, rows) fails Refusal.late(1, last_day)

  expect archive.correct(feb_1, none, [("Ann", "gold")]) == [("Ann", last_day, none, 0, 1)]
  archive.load(mar_1, rows)
}

test "after a correction with no end, the load that it discarded can be run again" {
  var archive = without_february()
  archive.files.push(File { effective: feb_1, rows: rows_of(february_rows) })
  if each(true, false) { expect archive.try_load(in_2062, rows_of(february_rows)) }
  _ = archive.correct(feb_1, none, february_rows)
  archive.load(mar_1, march_rows)
  archive.expect_as_if_on_time()
}

expect "{CorrectionRefusal.empty_period(feb_1, jan_1)}"
  == "the period's end, 2026-01-01, isn't after its first day, 2026-02-01"

expect "{CorrectionRefusal.conflicting(2)}"
  == "rows[2] puts a customer in other bands than an earlier row does"

expect "{CorrectionRefusal.nothing_follows(1, mar_1)}"
  == "rows[1] is for a customer who has no version on 2026-03-01, when the period ends"
