// Compares the package with a plain model, which keeps every accepted row and works out each answer
// from those.

import profiles { Dimension, Refusal, Row }
import time { Date }
import ../helpers { march }

// There are few of each, so that generated loads often share customers, bands and dates.
type Customer = ann | bo | cy
type Day = Int where 1 <= it <= 5
type Income = Int where 0 <= it <= 5

data Load { day: Day, rows: List<Row<Customer, Income>> }
data Fact { customer: Customer, day: Day, band: Int }

fn income_band(income: Income) -> Int { income / 2 }

// Returns a customer's facts by date, and within a date in the order they came.
fn facts_about(facts: [Fact], customer: Customer) -> List<Fact> {
  facts.filter(fact => fact.customer == customer).sorted_by(fact => fact.day)
}

fn band_on(facts: [Fact], customer: Customer, day: Int) -> Int? {
  facts_about(facts, customer).last_where(fact => fact.day <= day)?.band
}

fn refusal_of(facts: [Fact], load: Load) -> Refusal? {
  for at, row in load.rows {
    band = income_band(row.values)
    if load.rows[..at].any(
      other => other.customer == row.customer and income_band(other.values) != band
    ) {
      return :conflicting(at)
    }

    latest = facts_about(facts, row.customer).last() else continue
    if latest.day > load.day and band_on(facts, row.customer, load.day) != band {
      return :late(at, march(latest.day))
    }
  }

  none
}

// Returns the band, start and end of each run of facts that have the same band.
fn versions_of(facts: [Fact], customer: Customer) -> List<(Int?, Date, Date?)> {
  var changes = facts_about(facts, customer)
  changes.dedup_by(fact => fact.band)
  List.filled_by(changes.size, at => {
    (
      some(changes[at].band),
      march(changes[at].day),
      changes.get(at + 1).map(next => march(next.day)),
    )
  })
}

fn expect_agreement(dimension: Dimension<Customer, Int>, facts: [Fact]) {
  // There's one key for each band, in the order they first came.
  bands = Set.of(facts.map(fact => fact.band)).keys()
  expect dimension.keys().map(key => copy dimension.bands_of(key)) == bands.map(band => some(band))
  expect dimension.customers() == Set.of(facts.map(fact => fact.customer)).keys()

  for customer in Customer.all {
    versions = dimension.versions(customer).map(version => {
      (copy dimension.bands_of(version.key), version.from, version.until)
    })

    expect versions == versions_of(facts, customer)
    expect dimension.current_key(customer) == dimension.key_on(customer, march(31))
    for day in 1..=6 {
      expect dimension.bands_on(customer, march(day)) == band_on(facts, customer, day)
    }
  }
}

fn run_both(loads: [Load]) {
  var dimension = Dimension<Customer, Int>.new(), facts = List<Fact>()
  for load in loads {
    if refusal_of(facts, load) is some(expected) {
      expect attempt(edit dimension, load) == expected
    } else {
      expect attempt(edit dimension, load) is none
      for row in load.rows {
        facts.push(Fact { customer: row.customer, day: load.day, band: income_band(row.values) })
      }
    }

    expect_agreement(dimension, facts)
  }
}

fn attempt(edit dimension: Dimension<Customer, Int>, load: Load) -> Refusal? {
  dimension.load(march(load.day), load.rows, income_band) catch refusal { return refusal }
  none
}

test "any loads agree with the model" (loads: List<Load>) { run_both(loads) }

// Loads of any size and order are mostly refused, so these are the ones that build long histories.
test "one-row loads in date order agree with the model" (rows: List<(Day, Row<Customer, Income>)>) {
  run_both(rows.sorted_by(((day, _)) => day).map(((day, row)) => Load { day, rows: [row] }))
}
