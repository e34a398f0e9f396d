// Undoing a mistyped date.

import time { Date }
import ./archive { Archive, apr_1, feb_1, jan_1, jan_10, mar_1, may_1, with_january }

const in_2016 = Date { ..feb_1, year: 2016 }
const in_2062 = Date { ..feb_1, year: 2062 }

// February's file went in as 2062, so March's was refused. April's was accepted.
fn with_march_refused() -> Archive {
  var archive = with_january()
  expect archive.load_as(in_2062, feb_1, [("Ann", "gold")])
  expect not archive.load_as(mar_1, mar_1, [("Ann", "platinum"), ("Bo", "gold")])
  archive.load(apr_1, [("Bo", "bronze")])
  archive
}

test "undoing a date gets a refused file in, even if a later one was accepted" {
  var archive = with_march_refused()
  archive.redate(in_2062, feb_1)
  expect archive.tiers("Ann") == [("silver", jan_1), ("gold", feb_1), ("platinum", mar_1)]
  expect archive.tiers("Bo") == [("silver", jan_1), ("gold", mar_1), ("bronze", apr_1)]
  expect archive.dimension.last_loaded("Ann") == mar_1
  expect archive.dimension.last_loaded("Bo") == apr_1
  archive.load(may_1, [("Ann", "silver"), ("Bo", "silver")])
}

test "undoing a date that was too early gives the days between back their bands" {
  var archive = with_january()
  typed = each(jan_1, jan_10)
  expect archive.load_as(typed, feb_1, [("Ann", "gold")])
  archive.redate(typed, feb_1)
  expect archive.tiers("Ann") == [("silver", jan_1), ("gold", feb_1)]
}

test "a customer who was new in a file that was dated too early loses the days between" {
  var archive = with_january()
  expect archive.load_as(in_2016, feb_1, [("Cy", "gold")])
  archive.redate(in_2016, feb_1)
  expect archive.tiers("Cy") == [("gold", feb_1)]
}
