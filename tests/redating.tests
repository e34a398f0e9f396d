// Undoing a mistyped date.

import time { Date }
import ./archive { Archive, Drawn, apr_1, feb_1, feb_10, jan_1, jan_10, mar_1, may_1, with_january }

const in_2016 = Date { ..feb_1, year: 2016 }
const in_2062 = Date { ..feb_1, year: 2062 }

// February's file went in as 2062, so March's was refused. April's was accepted.
fn with_march_refused() -> Archive {
  var archive = with_january()
  expect archive.load_as(in_2062, feb_1, [("Ann", "gold")])
  expect not archive.load_as(mar_1, mar_1, [("Ann", "platinum"), ("Bo", "gold")])
  archive.load(apr_1, [("Bo", "bronze")])
  archive
}

test "undoing a date gets a refused file in, even if a later one was accepted" {
  var archive = with_march_refused()
  archive.redate(in_2062, feb_1)
  expect archive.tiers("Ann") == [("silver", jan_1), ("gold", feb_1), ("platinum", mar_1)]
  expect archive.tiers("Bo") == [("silver", jan_1), ("gold", mar_1), ("bronze", apr_1)]
  expect archive.dimension.last_loaded("Ann") == mar_1
  expect archive.dimension.last_loaded("Bo") == apr_1
  archive.load(may_1, [("Ann", "silver"), ("Bo", "silver")])
}

test "undoing a date that was too early gives the days between back their bands" {
  var archive = with_january()
  typed = each(jan_1, jan_10)
  expect archive.load_as(typed, feb_1, [("Ann", "gold")])
  archive.redate(typed, feb_1)
  expect archive.tiers("Ann") == [("silver", jan_1), ("gold", feb_1)]
}

test "a customer who was new in a file that was dated too early loses the days between" {
  var archive = with_january()
  expect archive.load_as(in_2016, feb_1, [("Cy", "gold")])
  archive.redate(in_2016, feb_1)
  expect archive.tiers("Cy") == [("gold", feb_1)]
}

// A wrong date may be that of another file, between two, or beyond them all.
table Slip    | date: Date {
  long_before | in_2016
  january     | jan_1
  in_january  | jan_10
  february    | feb_1
  in_february | feb_10
  march       | mar_1
  april       | apr_1
  long_after  | in_2062
}

test "once any wrong dates are undone, it's as if they'd been right" (
  drawn: List<(Drawn, Slip?)>,
  is_newest_first: Bool,
) {
  var archive = Archive {}, mistakes = List<(Date, Date)>()
  for (next, slip) in drawn.sorted_by(((next, _)) => next.month) {
    file = next.file()
    _ = archive.try_load(slip?.date else file.effective, file.rows)
    if slip is some(typed) { mistakes.push((typed.date, file.effective)) }
    archive.files.push(file)
  }

  if is_newest_first { mistakes.reverse() }
  for (typed, right) in mistakes { archive.redate(typed, right) }
  archive.expect_as_if_on_time()
}
