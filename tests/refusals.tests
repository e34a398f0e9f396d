// Which row and which reason a refusal gives, when there's more than one fault.

import profiles { CorrectionRefusal, Refusal }
import ../helpers { Archive, feb_1, mar_1, with_january }

// Any change to Ann in February is late.
fn with_ann_in_march() -> Archive {
  var archive = with_january()
  archive.load(mar_1, [("Ann", "silver")])
  archive
}

test "a load is refused at its first row at fault, and one with both faults is conflicting" {
  var archive = with_ann_in_march()
  before = archive.contents()
  expect archive.load(feb_1, [
    ("Ann", "gold"),
    ("Bo", "gold"),
    ("Bo", "bronze"),
  ]) fails Refusal.late(0, mar_1)
  expect archive.load(feb_1, [
    ("Bo", "gold"),
    ("Bo", "bronze"),
    ("Ann", "gold"),
  ]) fails Refusal.conflicting(1)
  expect archive.load(feb_1, [("Ann", "silver"), ("Ann", "gold")]) fails Refusal.conflicting(1)
  expect archive.contents() == before
}

test "a correction is refused at its first row at fault, even if a later one conflicts" {
  var archive = with_ann_in_march()
  before = archive.contents()
  expect archive.correct(feb_1, mar_1, [
    ("Cy", "gold"),
    ("Bo", "gold"),
    ("Bo", "bronze"),
  ]) fails CorrectionRefusal.nothing_follows(0, mar_1)
  expect archive.contents() == before
}
