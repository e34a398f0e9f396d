// Compares the package with a plain model, which keeps every accepted row and works out each answer
// from those.

import bytes { Bytes }
import json { Json }
import profiles { Dimension, Refusal, Row }
import time { Date }

// There are few of each, so that generated loads often share customers, bands and dates.
type Customer = ann | bo | cy
type Income = Int where 0 <= it <= 5
type Tier = basic | gold
type BandWidth = Int where 2 <= it <= 3

// The ends of the calendar, and both sides of a new year and of a leap day.
table Day    | date: Date {
  first      | Date { year: 0, month: 1, day: 1 }
  old_year   | Date { year: 2027, month: 12, day: 31 }
  new_year   | Date { year: 2028, month: 1, day: 1 }
  leap_day   | Date { year: 2028, month: 2, day: 29 }
  after_leap | Date { year: 2028, month: 3, day: 1 }
  last       | Date { year: 9999, month: 12, day: 31 }
}

data Values { income: Income, tier: Tier }
data Bands { income: Int, tier: Text }

// Each load has its own lookup, so thresholds change, and one income may have no band.
data Lookup { width: BandWidth, unbanded: Income? }
data NoBand { values: Values }

type Restart = no | from_json | from_bytes
data Load { date: Date, rows: List<Row<Customer, Values>>, lookup: Lookup, then: Restart }
data Fact { customer: Customer, date: Date, bands: Bands }
type Outcome = loaded | refused(Refusal) | no_band(Values)

data Warehouse { dimension: Dimension<Customer, Bands> }
Warehouse is Json, Bytes

fn Lookup.bands(self, values: Values) -> Bands {
  Bands { income: values.income / @width, tier: values.tier.name }
}

// Returns a customer's facts by date, and within a date in the order they came.
fn facts_about(facts: [Fact], customer: Customer) -> List<Fact> {
  facts.filter(fact => fact.customer == customer).sorted_by(fact => fact.date.day_number())
}

fn bands_on(facts: [Fact], customer: Customer, date: Date) -> Bands? {
  facts_about(facts, customer)
    .last_where(fact => fact.date.day_number() <= date.day_number())?.bands
}

fn outcome_of(facts: [Fact], load: Load) -> Outcome {
  if load.rows.first_where(row => row.values.income == load.lookup.unbanded) is some(row) {
    return :no_band(row.values)
  }

  for at, row in load.rows {
    bands = load.lookup.bands(row.values)
    if load.rows[..at].any(
      other => other.customer == row.customer and load.lookup.bands(other.values) != bands
    ) {
      return :refused(:conflicting(at))
    }

    latest = facts_about(facts, row.customer).last() else continue
    if latest.date.day_number() > load.date.day_number()
        and bands_on(facts, row.customer, load.date) != bands {
      return :refused(:late(at, latest.date))
    }
  }

  :loaded
}

// Returns the bands, start and end of each run of days that have the same bands. Only the last fact
// of a date counts.
fn versions_of(facts: [Fact], customer: Customer) -> List<(Bands?, Date, Date?)> {
  var changes =
    facts_about(facts, customer).filter(fact => bands_on(facts, customer, fact.date) == fact.bands)

  changes.dedup_by(fact => fact.bands)
  List.filled_by(changes.size, at => {
    (some(changes[at].bands), changes[at].date, changes.get(at + 1)?.date)
  })
}

// Returns the dates on which an answer could change, and those beside them.
fn dates_to_try(facts: [Fact], customer: Customer) -> List<Date> {
  var dates = Set.of(Day.all.map(day => day.date))
  for fact in facts_about(facts, customer) {
    dates.extend([-1, 0, 1].filter_map(days => fact.date.plus_days(days)))
  }

  dates.keys()
}

fn expect_agreement(dimension: Dimension<Customer, Bands>, facts: [Fact]) {
  // There's one key for each combination of bands, numbered in the order they first came.
  combinations = Set.of(facts.map(fact => fact.bands)).keys()
  expect dimension.keys().size == combinations.size
  for at, key in dimension.keys() {
    expect key.number() == u64(at)
    expect dimension.bands_of(key) == combinations[at] and dimension.key_of(combinations[at]) == key
  }

  expect dimension.customers() == Set.of(facts.map(fact => fact.customer)).keys()
  for customer in Customer.all {
    versions = dimension.versions(customer).map(version => {
      (copy dimension.bands_of(version.key), version.from, version.until)
    })

    expect versions == versions_of(facts, customer)
    expect dimension.last_loaded(customer) == facts_about(facts, customer).last()?.date
    expect dimension.current_key(customer) == dimension.key_on(customer, Day.last.date)
    for date in dates_to_try(facts, customer) {
      expect dimension.bands_on(customer, date) == bands_on(facts, customer, date)
      expect dimension.versions(customer).count(version => version.covers(date))
        == Int(bands_on(facts, customer, date) is not none)
    }
  }
}

fn attempt(edit dimension: Dimension<Customer, Bands>, load: Load) -> Outcome {
  dimension.load(load.date, load.rows, values => {
    if values.income == load.lookup.unbanded { fail NoBand { values } }
    load.lookup.bands(values)
  }) catch failure {
    return match failure {
      Refusal(refusal) => :refused(refusal)
      NoBand(no_band) => :no_band(no_band.values)
    }
  }

  :loaded
}

fn restarted(take warehouse: Warehouse, restart: Restart) -> Warehouse? {
  match restart {
    :no => warehouse
    :from_json => json.try_decode<Warehouse>(json.encode(warehouse))
    :from_bytes => bytes.try_decode<Warehouse>(bytes.encode(warehouse))
  }
}

fn run_both(loads: [Load]) {
  var warehouse = Warehouse { dimension: Dimension.new() }, facts = List<Fact>()
  for load in loads {
    expected = outcome_of(facts, load)
    expect attempt(edit warehouse.dimension, load) == expected
    if expected is :loaded {
      for row in load.rows {
        bands = load.lookup.bands(row.values)
        facts.push(Fact { customer: row.customer, date: load.date, bands })
      }
    }

    warehouse = restarted(warehouse, load.then) else panic("it reads back")
    expect_agreement(warehouse.dimension, facts)
  }
}

test "any loads agree with the model" (
  loads: List<(Day, List<Row<Customer, Values>>, Lookup, Restart)>,
) {
  run_both(loads.map(((day, rows, lookup, then)) => Load { date: day.date, rows, lookup, then }))
}

test "loads on any dates agree with the model" (loads: List<Load>) { run_both(loads) }

// Loads of any size and order are mostly refused, so these are the ones that build long histories.
test "one-row loads in date order agree with the model" (
  loads: List<(Day, Row<Customer, Values>, Lookup, Restart)>,
) {
  in_order = loads.sorted_by(((day, _, _, _)) => Int(day))
  run_both(in_order.map(((day, row, lookup, then)) => Load {
    date: day.date,
    rows: [row],
    lookup,
    then,
  }))
}

// A late row that agrees with the history is rare by chance, so this runs the same loads again.
test "loads that are run twice agree with the model" (
  loads: List<(Day, Row<Customer, Values>, Lookup)>,
) {
  once = loads
    .sorted_by(((day, _, _)) => Int(day))
    .map(((day, row, lookup)) => { Load { date: day.date, rows: [row], lookup, then: :no } })

  run_both(once + once)
}
