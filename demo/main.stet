// Runs three monthly loads, and prints the two tables that a warehouse would keep.

import profiles { Dimension, Row }
import time { Date }

type Tier = basic | silver | gold
type AgeBand = under_30 | from_30_to_59 | from_60

data Values { age: Int, income: Int, tier: Tier }
data Bands { age: AgeBand, income: Text, tier: Tier }
data IncomeBand { name: Text, from: Int }
data NoIncomeBand { income: Int }

fn age_band(age: Int) -> AgeBand {
  if age < 30 { :under_30 } else if age < 60 { :from_30_to_59 } else { :from_60 }
}

// A lookup may consult a table, which here is in rising order, and may fail.
fn income_band(income: Int, income_bands: [IncomeBand]) -> Text {
  band = income_bands.last_where(band => band.from <= income) else fail NoIncomeBand { income }
  band.name
}

fn row(customer: Str, age: Int, income: Int, tier: Tier) -> Row<Text, Values> {
  Row { customer, values: Values { age, income, tier } }
}

fn print_tables(dimension: Dimension<Text, Bands>) {
  Console.print("Profiles")
  for key in dimension.keys() {
    bands = dimension.bands_of(key) else panic("a listed key resolves")
    Console.print("  {key.number()}: {bands.age.name}, {bands.income} income, {bands.tier.name}")
  }

  Console.print("Versions")
  for customer in dimension.customers() {
    for version in dimension.versions(customer) {
      end = if version.until is some(until) { "until {until}" } else { "on" }
      Console.print("  {customer}: profile {version.key.number()} from {version.from} {end}")
    }
  }
}

fn main() {
  income_bands = [IncomeBand { name: "low", from: 0 }, IncomeBand { name: "high", from: 50_000 }]
  loads: List<(Date, List<Row<Text, Values>>)> = [
    // Ann and Bo land in the same bands, so they share a profile.
    (
      Date { year: 2026, month: 1, day: 1 },
      [row("Ann", 34, 41_000, :basic), row("Bo", 52, 28_000, :basic)],
    ),
    // Ann's raise stays within her band. Bo's new tier is a change.
    (
      Date { year: 2026, month: 2, day: 1 },
      [row("Ann", 34, 47_000, :basic), row("Bo", 52, 28_000, :gold)],
    ),
    // Ann's next raise is a change too. Bo goes back to the first profile.
    (
      Date { year: 2026, month: 3, day: 1 },
      [row("Ann", 35, 55_000, :basic), row("Bo", 52, 28_000, :basic)],
    ),
  ]

  var dimension = Dimension<Text, Bands>.new()
  for (effective, rows) in loads {
    dimension.load(effective, rows, values => Bands {
      age: age_band(values.age),
      income: income_band(values.income, income_bands),
      tier: values.tier,
    })
  }

  print_tables(dimension)
}
