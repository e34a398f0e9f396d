// Makes very large corrections, and very many small ones among a million customers. test/large.sh
// runs it.

import profiles { Dimension, Row }
import ./helpers { day, timed }

const customer_count = 1_000_000

// Each customer has a profile of their own, whose bands are their id plus this offset.
fn everyone(offset: Int) -> List<Row<Int, Int>> {
  List.filled_by(customer_count, customer => Row { customer, values: customer + offset })
}

fn main() {
  var dimension = Dimension<Int, Int>.new()
  dimension.load(day(0), everyone(0), v => v)
  dimension.load(day(60), everyone(1), v => v)

  timed("a million rows with an end", () => {
    dimension.correct(day(30), day(90), everyone(2), v => v).size == 2 * customer_count
  })

  timed("a million rows with no end", () => {
    dimension.correct(day(10), none, everyone(2), v => v).size == 2 * customer_count
  })

  // These would take hours if each one's time grew with the customers or the profiles.
  timed("a million corrections of one row, each with a new profile", () => {
    everyone(2 * customer_count)
      .all(row => dimension.correct(day(3), day(5), [row], v => v).size == 1)
  })

  // So would this, if each repeat went through the customer's versions.
  for number in 100..200_100 {
    dimension.load(day(number), [Row { customer: 0, values: number % 2 }], v => v)
  }

  timed("a million repeats for a customer with 200,000 versions", () => {
    repeats = List.filled(customer_count, Row { customer: 0, values: 7 })
    dimension.correct(day(50_000), day(150_000), repeats, v => v).size == 100_000
  })
}
