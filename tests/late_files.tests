// Putting in a file after later ones.

import profiles { File }
import ../helpers {
  Archive, Drawn, NoTier, apr_1, band, feb_1, feb_10, february_rows, jan_1, jan_10, mar_1, may_1,
  rows_of, with_january, without_february,
}

test "putting in a late file is as good as loading it on time" {
  var archive = without_february()
  expect archive.load_late(feb_1, february_rows).map(entry => entry.0) == ["Ann", "Bo", "Cy", "Di"]
  archive.expect_as_if_on_time()
}

test "a late row holds for good if no later file lists its customer, whatever was corrected" {
  var archive = with_january()
  archive.load(mar_1, [("Ann", "silver")])
  _ = archive.correct(jan_10, feb_10, [("Bo", "bronze")])

  (silver, bronze, gold) = (u64(0), u64(1), u64(2))
  expect archive.load_late(feb_1, [("Ann", "gold"), ("Bo", "gold")]) == [
    ("Ann", feb_1, mar_1, silver, gold),
    ("Bo", feb_1, feb_10, bronze, gold),
    ("Bo", feb_10, none, silver, gold),
  ]

  expect archive.tiers("Ann") == [("silver", jan_1), ("gold", feb_1), ("silver", mar_1)]
  expect archive.tiers("Bo") == [("silver", jan_1), ("bronze", jan_10), ("gold", feb_1)]
}

test "a correction that changed no day doesn't end a late row either" {
  var archive = with_january()
  archive.load(mar_1, [("Ann", "silver")])
  _ = archive.correct(jan_1, feb_10, [("Bo", "silver")])
  _ = archive.load_late(feb_1, [("Ann", "gold"), ("Bo", "gold")])
  expect archive.tiers("Bo") == [("silver", jan_1), ("gold", feb_1)]
}

test "a late file that fails changes nothing, so all of it is reported once it's mended" {
  var archive = with_january()
  archive.load(mar_1, [("Ann", "silver")])
  before = archive.contents()

  if each(true, false) {
    rows = [("Ann", "gold"), ("Bo", "gold"), ("Bo", "bronze")]
    expect archive.load_late(feb_1, rows) fails :conflicting(2)
  } else {
    expect archive.load_late(feb_1, [("Ann", "gold"), ("Bo", "")]) fails NoTier {}
  }

  expect archive.contents() == before and archive.dimension.key_of("gold") is none
  expect archive.load_late(feb_1, [("Ann", "gold"), ("Bo", "gold")])
    == [("Ann", feb_1, mar_1, 0, 1), ("Bo", feb_1, none, 0, 1)]
}

test "a late file leaves later months right, even one that had two loads" {
  var archive = with_january()
  archive.load(mar_1, [("Ann", "platinum"), ("Bo", "gold")])
  archive.load(mar_1, [("Bo", "bronze")])
  archive.load(apr_1, [("Ann", "platinum"), ("Bo", "bronze")])
  _ = archive.load_late(feb_1, [("Ann", "gold")])
  expect archive.tiers("Ann") == [("silver", jan_1), ("gold", feb_1), ("platinum", mar_1)]
  expect archive.tiers("Bo") == [("silver", jan_1), ("bronze", mar_1)]
  expect archive.last_loaded("Ann") == apr_1
  expect archive.last_loaded("Bo") == apr_1
}

test "a late file leaves a correction alone if it doesn't list that customer" {
  var archive = with_january()
  archive.load(mar_1, [("Ann", "silver"), ("Bo", "gold")])
  _ = archive.correct(mar_1, none, [("Bo", "bronze")])
  expect archive.load_late(feb_1, [("Ann", "gold")]) == [("Ann", feb_1, mar_1, 0, 1)]
  expect archive.tiers("Bo") == [("silver", jan_1), ("bronze", mar_1)]
}

test "each customer of a late file has their own end, and a new one is added" {
  var archive = with_january()
  archive.load(jan_1, [("Cy", "silver")])
  archive.load(mar_1, [("Ann", "silver")])
  archive.load(apr_1, [("Ann", "silver"), ("Bo", "silver")])
  if each(true, false) { archive.files.reverse() }

  _ = archive.load_late(feb_1, [("Ann", "gold"), ("Bo", "gold"), ("Cy", "gold"), ("Di", "gold")])
  expect archive.tiers("Ann") == [("silver", jan_1), ("gold", feb_1), ("silver", mar_1)]
  expect archive.tiers("Bo") == [("silver", jan_1), ("gold", feb_1), ("silver", apr_1)]
  expect archive.tiers("Cy") == [("silver", jan_1), ("gold", feb_1)]
  expect archive.tiers("Di") == [("gold", feb_1)]
  archive.load(may_1, [("Ann", "bronze"), ("Bo", "bronze"), ("Cy", "bronze"), ("Di", "bronze")])
}

test "a late row can't end at a file that never got in, if that would leave a gap" {
  var archive = with_january()
  archive.files.push(File { effective: mar_1, rows: rows_of([("Cy", "silver")]) })
  before = archive.contents()
  rows = [("Ann", "gold"), ("Cy", "gold")]
  expect archive.load_late(feb_1, rows) fails :nothing_follows(1, mar_1)
  expect archive.contents() == before
}

test "README.md's example of a clearing replaces a bad file, and keeps later ones' profiles" {
  var archive = with_january()
  archive.load(feb_1, [("Ann", "in cents")])
  archive.load(mar_1, [("Ann", "platinum")])
  _ = archive.load_late(feb_1, [("Ann", "gold")])
  expect archive.clear() == [(1, "in cents")]
  expect archive.tiers("Ann") == [("silver", jan_1), ("gold", feb_1), ("platinum", mar_1)]
}

test "a late file wins over a load of its own date, for just the customers that it lists" {
  var archive = with_january()
  archive.load(feb_1, [("Ann", "gold"), ("Bo", "gold")])
  archive.load(mar_1, [("Ann", "silver")])
  expect archive.load_late(feb_1, [("Ann", "platinum")]) == [("Ann", feb_1, mar_1, 1, 2)]
  expect archive.tiers("Ann") == [("silver", jan_1), ("platinum", feb_1), ("silver", mar_1)]
  expect archive.tiers("Bo") == [("silver", jan_1), ("gold", feb_1)]
}

test "a late file may come before its customers' first versions" {
  var archive = Archive {}
  archive.load(mar_1, [("Ann", "gold"), ("Bo", "gold")])
  expect archive.load_late(feb_1, [("Ann", "gold"), ("Bo", "silver")])
    == [("Ann", feb_1, mar_1, none, 0), ("Bo", feb_1, mar_1, none, 1)]
  expect archive.tiers("Ann") == [("gold", feb_1)]
  expect archive.tiers("Bo") == [("silver", feb_1), ("gold", mar_1)]
  expect archive.last_loaded("Ann") == mar_1 and archive.last_loaded("Bo") == mar_1
}

test "a late file overrules a later one that's left out" {
  var archive = with_january()
  archive.load(mar_1, [("Ann", "platinum")])
  _ = archive.files.pop()
  expect archive.load_late(feb_1, [("Ann", "gold")])
    == [("Ann", feb_1, mar_1, 0, 2), ("Ann", mar_1, none, 1, 2)]
  expect archive.tiers("Ann") == [("silver", jan_1), ("gold", feb_1)]
  expect archive.last_loaded("Ann") == feb_1
}

test "a late file brings a cleared profile back with its old key" {
  var archive = with_january()
  for tier in ["gold", "silver"] { archive.load(mar_1, [("Ann", tier)]) }
  expect archive.clear() == [(1, "gold")]

  expect archive.load_late(feb_1, [("Bo", "gold")]) == [("Bo", feb_1, none, 0, 1)]
  expect archive.listed() == [(0, "silver"), (1, "gold")] and archive.clear().is_empty()
}

// A file that's marked is put in as late, even if a load would have taken it.
test "files that come in any order end up as if they'd come on time" (drawn: List<(Drawn, Bool)>) {
  var archive = Archive {}
  for (next, is_marked) in drawn {
    file = next.file()
    if is_marked or not archive.try_load(file.effective, file.rows) {
      _ = archive.dimension.load_late(file.effective, file.rows, archive.files, band)
    }

    archive.files.push(file)
    archive.expect_as_if_on_time()
  }
}
