// Undoing a mistyped date.

import profiles { File, RedatingRefusal }
import time { Date }
import ../helpers {
  Archive, Drawn, NoTier, apr_1, feb_1, feb_10, in_2016, in_2062, jan_1, jan_10, jan_15, mar_1,
  may_1, rows_of, with_january,
}

// February's file went in as 2062, so March's was refused. April's was accepted.
fn with_march_refused() -> Archive {
  var archive = with_january()
  expect archive.load_as(in_2062, feb_1, [("Ann", "gold")])
  expect not archive.load_as(mar_1, mar_1, [("Ann", "platinum"), ("Bo", "gold")])
  archive.load(apr_1, [("Bo", "bronze")])
  archive
}

test "undoing a date gets a refused file in, even if a later one was accepted" {
  var archive = with_march_refused()
  (silver, gold, platinum) = (u64(0), u64(1), u64(3))
  expect archive.redate(in_2062, feb_1).0 == [
    ("Ann", feb_1, mar_1, silver, gold),
    ("Ann", mar_1, in_2062, silver, platinum),
    ("Ann", in_2062, none, gold, platinum),
    ("Bo", mar_1, apr_1, silver, gold),
  ]

  expect archive.tiers("Ann") == [("silver", jan_1), ("gold", feb_1), ("platinum", mar_1)]
  expect archive.tiers("Bo") == [("silver", jan_1), ("gold", mar_1), ("bronze", apr_1)]
  expect archive.last_loaded("Ann") == mar_1
  expect archive.last_loaded("Bo") == apr_1
  archive.load(may_1, [("Ann", "silver"), ("Bo", "silver")])
}

test "undoing a date that was too early gives the days between back their bands" {
  var archive = with_january()
  typed = each(jan_1, jan_10)
  expect archive.load_as(typed, feb_1, [("Ann", "gold")])
  expect archive.redate(typed, feb_1) == ([("Ann", typed, feb_1, 1, 0)], [])
  expect archive.tiers("Ann") == [("silver", jan_1), ("gold", feb_1)]
}

test "a customer who was new in a file that was dated too early loses the days between" {
  var archive = with_january()
  expect archive.load_as(in_2016, feb_1, [("Cy", "gold")])
  expect archive.redate(in_2016, feb_1) == ([], ["Cy"])
  expect archive.tiers("Cy") == [("gold", feb_1)]
}

test "undoing a date discards a customer's corrections only from their first file on" {
  var archive = with_march_refused()
  _ = archive.correct(jan_10, none, [("Cy", "gold")])
  _ = archive.correct(jan_10, feb_10, [("Ann", "bronze"), ("Bo", "bronze")])
  _ = archive.correct(may_1, none, [("Bo", "platinum"), ("Cy", "platinum")])

  _ = archive.redate(in_2062, feb_1)
  expect archive.tiers("Ann")
    == [("silver", jan_1), ("bronze", jan_10), ("gold", feb_1), ("platinum", mar_1)]
  expect archive.tiers("Bo") == [
    ("silver", jan_1),
    ("bronze", jan_10),
    ("silver", feb_10),
    ("gold", mar_1),
    ("bronze", apr_1),
  ]
  expect archive.tiers("Cy") == [("gold", jan_10), ("platinum", may_1)]
}

test "after a date that was too early, the bands of the day before last until the first file" {
  var archive = with_january()
  jan_20 = Date { ..jan_1, day: 20 }
  expect archive.load_as(jan_15, feb_1, [("Ann", "gold")])
  _ = archive.correct(jan_10, jan_20, [("Ann", "bronze")])
  expect archive.redate(jan_15, feb_1) == ([("Ann", jan_20, feb_1, 1, 2)], [])
  expect archive.tiers("Ann") == [("silver", jan_1), ("bronze", jan_10), ("gold", feb_1)]
}

test "the later of two files on the right date wins, and undoing it again only lists a profile" {
  var archive = with_january()
  expect archive.load_as(in_2062, feb_1, [("Ann", "gold")])
  expect not archive.load_as(feb_1, feb_1, [("Ann", "platinum")])
  _ = archive.redate(in_2062, feb_1)
  expect archive.links("Ann") == [(0, jan_1, feb_1), (2, feb_1, none)]
  expect archive.clear() == [(1, "gold")]

  expect archive.redate(in_2062, feb_1) == ([], [])
  expect archive.links("Ann") == [(0, jan_1, feb_1), (2, feb_1, none)]
  expect archive.listed() == [(0, "silver"), (1, "gold"), (2, "platinum")]
}

test "a lookup's failure comes before a missing file, then a conflict, and none changes anything" {
  var archive = with_march_refused()
  before = archive.contents()
  archive.files.push(File { effective: may_1, rows: rows_of([("Bo", "gold"), ("Bo", "silver")]) })
  expect archive.redate(in_2062, feb_1) fails :conflicting(4, 1)
  expect archive.redate(in_2062, feb_10) fails :no_file(feb_10)

  archive.files.push(File { effective: may_1, rows: rows_of([("Bo", "")]) })
  expect archive.redate(in_2062, feb_10) fails NoTier {}
  expect archive.contents() == before
}

test "files from before both dates aren't banded or checked" {
  var archive = with_march_refused()
  archive.files.push(File { effective: jan_10, rows: rows_of([("Cy", "gold"), ("Cy", "")]) })
  _ = archive.redate(in_2062, feb_1)
  expect archive.tiers("Cy").is_empty()
}

expect "{RedatingRefusal.no_file(feb_1)}" == "none of the files is dated 2026-02-01"

expect "{RedatingRefusal.conflicting(4, 1)}"
  == "files[4].rows[1] puts a customer in other bands than an earlier row does"

// A wrong date may be that of another file, between two, or beyond them all.
table Slip    | date: Date {
  long_before | in_2016
  january     | jan_1
  in_january  | jan_10
  february    | feb_1
  in_february | feb_10
  march       | mar_1
  april       | apr_1
  long_after  | in_2062
}

test "once any wrong dates are undone, it's as if they'd been right" (
  drawn: List<(Drawn, Slip?)>,
  is_newest_first: Bool,
) {
  var archive = Archive {}, mistakes = List<(Date, Date)>()
  for (next, slip) in drawn.sorted_by(((next, _)) => next.month) {
    file = next.file()
    _ = archive.try_load(slip?.date else file.effective, file.rows)
    if slip is some(typed) { mistakes.push((typed.date, file.effective)) }
    archive.files.push(file)
  }

  if is_newest_first { mistakes.reverse() }
  for (typed, right) in mistakes { _ = archive.redate(typed, right) }
  archive.expect_as_if_on_time()
}
