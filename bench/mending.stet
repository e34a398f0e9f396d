// Puts in a late file and undoes a date, for very many customers and for very many files.
// test/large.sh runs it.

import profiles { Dimension, File, Row }
import ./helpers { day, timed }

const customer_count = 1_000_000
const file_count = 200_000

// Each customer has a profile of their own, whose bands are their id plus the day's number.
fn everyone_on(number: Int) -> File<Int, Int> {
  rows = List.filled_by(customer_count, customer => Row { customer, values: customer + number })
  File { effective: day(number), rows }
}

fn main() {
  var dimension = Dimension<Int, Int>.new()
  var files: List<File<Int, Int>> = [everyone_on(0), everyone_on(60), everyone_on(90)]
  for file in files { dimension.load(file.effective, file.rows, v => v) }

  late = everyone_on(30)
  timed("a late file of a million rows", () => {
    dimension.load_late(late.effective, late.rows, files, v => v).size == customer_count
  })

  mistyped = everyone_on(120)
  dimension.load(day(9_000), mistyped.rows, v => v)
  files.extend([mistyped, everyone_on(150), everyone_on(180)])
  timed("undoing a date, with three files of a million rows", () => {
    dimension.redate(day(9_000), day(120), files, v => v).changes.size == 4 * customer_count
  })

  // This would take very long if each file's time grew with the other files or with the versions.
  dimension.load(day(1_000_000), [Row { customer: -1, values: 2 }], v => v)
  daily = List.filled_by(file_count, at => File<Int, Int> {
    effective: day(file_count - at),
    rows: [Row { customer: -1, values: at % 2 }],
  })

  timed("undoing a date that kept 200,000 files out", () => {
    dimension.redate(day(1_000_000), day(1), daily, v => v).changes.size == file_count + 1
  })
}
