// Putting in a file after later ones.

import ./archive {
  Archive, Drawn, NoTier, put_in_late, apr_1, band, feb_1, feb_10, jan_1, jan_10, mar_1,
  with_january,
}

test "a late row holds for good if no later file lists its customer, whatever was corrected" {
  var archive = with_january()
  archive.load(mar_1, [("Ann", "silver")])
  archive.correct(jan_10, feb_10, [("Bo", "bronze")])

  (silver, bronze, gold) = (u64(0), u64(1), u64(2))
  expect archive.load_late(feb_1, [("Ann", "gold"), ("Bo", "gold")]) == [
    ("Ann", feb_1, mar_1, silver, gold),
    ("Bo", feb_1, feb_10, bronze, gold),
    ("Bo", feb_10, none, silver, gold),
  ]

  expect archive.tiers("Ann") == [("silver", jan_1), ("gold", feb_1), ("silver", mar_1)]
  expect archive.tiers("Bo") == [("silver", jan_1), ("bronze", jan_10), ("gold", feb_1)]
}

test "a correction that changed no day doesn't end a late row either" {
  var archive = with_january()
  archive.load(mar_1, [("Ann", "silver")])
  archive.correct(jan_1, feb_10, [("Bo", "silver")])
  _ = archive.load_late(feb_1, [("Ann", "gold"), ("Bo", "gold")])
  expect archive.tiers("Bo") == [("silver", jan_1), ("gold", feb_1)]
}

test "a late file that fails changes nothing, so all of it is reported once it's mended" {
  var archive = with_january()
  archive.load(mar_1, [("Ann", "silver")])
  before = archive.contents()

  if each(true, false) {
    rows = [("Ann", "gold"), ("Bo", "gold"), ("Bo", "bronze")]
    expect archive.load_late(feb_1, rows) fails :conflicting(2)
  } else {
    expect archive.load_late(feb_1, [("Ann", "gold"), ("Bo", "")]) fails NoTier {}
  }

  expect archive.contents() == before and archive.dimension.key_of("gold") is none
  expect archive.load_late(feb_1, [("Ann", "gold"), ("Bo", "gold")])
    == [("Ann", feb_1, mar_1, 0, 1), ("Bo", feb_1, none, 0, 1)]
}

test "a late file leaves later months right, even one that had two loads" {
  var archive = with_january()
  archive.load(mar_1, [("Ann", "platinum"), ("Bo", "gold")])
  archive.load(mar_1, [("Bo", "bronze")])
  archive.load(apr_1, [("Ann", "platinum"), ("Bo", "bronze")])

  // README.md's other way.
  archive.correct(feb_1, none, [("Ann", "gold")])
  for file in archive.files[1..] {
    archive.dimension.load(file.effective, file.rows, band) catch _ {}
  }

  expect archive.tiers("Ann") == [("silver", jan_1), ("gold", feb_1), ("platinum", mar_1)]
  expect archive.tiers("Bo") == [("silver", jan_1), ("bronze", mar_1)]
  expect archive.dimension.last_loaded("Ann") == apr_1
  expect archive.dimension.last_loaded("Bo") == apr_1
}

// A file that's marked is put in as late, even if a load would have taken it.
test "files that come in any order end up as if they'd come on time" (drawn: List<(Drawn, Bool)>) {
  var archive = Archive {}
  for (next, is_marked) in drawn {
    file = next.file()
    if is_marked or not archive.try_load(file.effective, file.rows) {
      _ = put_in_late(edit archive.dimension, file.effective, file.rows, archive.files, band)
    }

    archive.files.push(file)
    archive.expect_as_if_on_time()
  }
}
