// Compares the package with a plain model, which keeps every accepted row and works out each answer
// from those.

import bytes { Bytes }
import json { Json }
import profiles {
  CorrectionRefusal, Dimension, File, KeyChange, ProfileKey, RedatingRefusal, Refusal, Row,
}
import time { Date }

// There are few of each, so that generated loads often share customers, bands and dates.
type Customer = ann | bo | cy
type Income = Int where 0 <= it <= 5
type Tier = basic | gold
type BandWidth = Int where 2 <= it <= 3

// The ends of the calendar, and both sides of a new year and of a leap day.
table Day    | date: Date {
  first      | Date { year: 0, month: 1, day: 1 }
  old_year   | Date { year: 2027, month: 12, day: 31 }
  new_year   | Date { year: 2028, month: 1, day: 1 }
  leap_day   | Date { year: 2028, month: 2, day: 29 }
  after_leap | Date { year: 2028, month: 3, day: 1 }
  last       | Date { year: 9999, month: 12, day: 31 }
}

data Values { income: Income, tier: Tier }
data Bands { income: Int, tier: Text }

// Each load has its own lookup, so thresholds change, and one income may have no band.
data Lookup { width: BandWidth, unbanded: Income? }
data NoBand { values: Values }

type Restart = no | from_json | from_bytes
data Load { date: Date, rows: List<Row<Customer, Values>>, lookup: Lookup, then: Restart }

// A correction's period starts on its load's date, and a redated load has its right one.
type Step =
  | load(Load)
  | correct(Load, until: Date?)
  | load_late(Load)
  | redate(Load, typed: Date)
  | clear(then: Restart)

// A fact that a correction overruled is kept, since its customer and its profile stay. A profile
// is listed while any fact with its bands isn't cleared.
data Fact {
  customer: Customer,
  date: Date,
  bands: Bands,
  is_overruled: Bool = false,
  is_cleared: Bool = false,
}

data Entry { customer: Customer, from: Date, until: Date?, was: Bands?, now: Bands? }

type Outcome =
  | loaded
  | refused(Refusal)
  | corrected(report: List<Entry>)
  | not_corrected(CorrectionRefusal)
  | redated(report: List<Entry>, starts_later: List<Customer>)
  | not_redated(RedatingRefusal)
  | no_band(Values)

data Warehouse { dimension: Dimension<Customer, Bands> }
Warehouse is Json, Bytes

fn Lookup.bands(self, values: Values) -> Bands {
  Bands { income: values.income / @width, tier: values.tier.name }
}

fn Lookup.band(self, values: Values) -> Bands {
  if values.income == @unbanded { fail NoBand { values } }
  @bands(values)
}

// Returns a customer's facts by date, and within a date in the order they came.
fn facts_about(facts: [Fact], customer: Customer) -> List<Fact> {
  facts
    .filter(fact => fact.customer == customer and not fact.is_overruled)
    .sorted_by(fact => fact.date.day_number())
}

fn bands_on(facts: [Fact], customer: Customer, date: Date) -> Bands? {
  facts_about(facts, customer)
    .last_where(fact => fact.date.day_number() <= date.day_number())?.bands
}

fn Load.first_unbanded(self) -> Values? {
  @rows.first_where(row => row.values.income == @lookup.unbanded)?.values
}

fn Load.conflicts_at(self, at: Int) -> Bool {
  @rows[..at].any(other => {
    other.customer == @rows[at].customer
      and @lookup.bands(other.values) != @lookup.bands(@rows[at].values)
  })
}

fn model_load(edit facts: List<Fact>, load: Load) -> Outcome {
  if load.first_unbanded() is some(values) { return :no_band(values) }

  for at, row in load.rows {
    if load.conflicts_at(at) { return :refused(:conflicting(at)) }

    bands = load.lookup.bands(row.values)
    latest = facts_about(facts, row.customer).last() else continue
    if latest.date.day_number() > load.date.day_number()
        and bands_on(facts, row.customer, load.date) != bands {
      return :refused(:late(at, latest.date))
    }
  }

  for row in load.rows {
    facts.push(Fact {
      customer: row.customer,
      date: load.date,
      bands: load.lookup.bands(row.values),
    })
  }

  :loaded
}

fn model_correct(edit facts: List<Fact>, load: Load, until: Date?) -> Outcome {
  if load.first_unbanded() is some(values) { return :no_band(values) }
  if until is some(end) and end.day_number() <= load.date.day_number() {
    return :not_corrected(:empty_period(load.date, end))
  }

  overrule(edit facts, load, _ => until)
}

// A late file's row holds until the first later load that lists its customer, or for good.
fn model_load_late(edit facts: List<Fact>, load: Load, files: [File<Customer, Values>]) -> Outcome {
  if load.first_unbanded() is some(values) { return :no_band(values) }

  overrule(edit facts, load, customer => {
    files
      .filter(file => file.effective > load.date and file.rows.any(row => row.customer == customer))
      .min_by(file => file.effective.day_number())?.effective
  })
}

fn overrule(edit facts: List<Fact>, load: Load, end_of: fn(Customer) -> Date?) -> Outcome {
  for at, row in load.rows {
    if load.conflicts_at(at) { return :not_corrected(:conflicting(at)) }
    if end_of(row.customer) is some(end) and bands_on(facts, row.customer, end) is none {
      return :not_corrected(:nothing_follows(at, end))
    }
  }

  before = copy facts
  for row in load.rows {
    until = end_of(row.customer)
    for edit fact in facts {
      if fact.customer == row.customer
          and load.date <= fact.date
          and (until is not some(end) or fact.date < end) {
        fact.is_overruled = true
      }
    }

    facts.push(Fact {
      customer: row.customer,
      date: load.date,
      bands: load.lookup.bands(row.values),
    })

    if until is some(end) and bands_on(before, row.customer, end) is some(bands) {
      facts.push(Fact { customer: row.customer, date: end, bands })
    }
  }

  customers = Set.of(load.rows.map(row => row.customer)).keys()
  :corrected(customers.flat_map(customer => differences(before, facts, customer)))
}

// The files take the place of every fact about a customer from the first one that lists them. For
// those of the right date, that goes back to the typed date if it's earlier.
fn model_redate(
  edit facts: List<Fact>,
  load: Load,
  typed: Date,
  files: [File<Customer, Values>],
) -> Outcome {
  loads = files.map(file => Load {
    ..load,
    date: file.effective,
    rows: file.rows.filter(_ => file.effective >= typed or file.effective >= load.date),
  })

  if loads.filter_map(next => next.first_unbanded()).first() is some(values) {
    return :no_band(values)
  }

  for position, next in loads {
    for at in 0..next.rows.size {
      if next.conflicts_at(at) { return :not_redated(:conflicting(position, at)) }
    }
  }

  given = loads.sorted_by(next => next.date.day_number()).flat_map(next => {
    next.rows.map(row => {
      Fact { customer: row.customer, date: next.date, bands: load.lookup.bands(row.values) }
    })
  })

  before = copy facts
  for edit fact in facts {
    if given.any(other => {
      other.customer == fact.customer
        and (other.date <= fact.date or (other.date == load.date and typed <= fact.date))
    }) {
      fact.is_overruled = true
    }
  }

  facts.extend(given)
  customers = Set.of(given.map(fact => fact.customer)).keys()
  report = customers.flat_map(customer => differences(before, facts, customer))
  lost = report.filter(entry => entry.now is none).map(entry => entry.customer)
  :redated(report.filter(entry => entry.now is not none), Set.of(lost).keys())
}

// There's one key for each combination of bands, numbered in the order they first came.
fn combinations(facts: [Fact]) -> List<Bands> { Set.of(facts.map(fact => fact.bands)).keys() }

fn listed(facts: [Fact]) -> List<(u64, Bands)> {
  all = combinations(facts)
  List
    .filled_by(all.size, at => (u64(at), all[at]))
    .filter(((_, bands)) => facts.any(fact => fact.bands == bands and not fact.is_cleared))
}

// A profile is in use if someone has its bands on some day. They'd then have them on a fact's date.
fn model_clear(edit facts: List<Fact>) -> List<(u64, Bands)> {
  unused = listed(facts).filter(((_, bands)) => {
    not facts.any(fact => bands_on(facts, fact.customer, fact.date) == bands)
  })

  for edit fact in facts {
    if unused.any(((_, bands)) => bands == fact.bands) { fact.is_cleared = true }
  }

  unused
}

// Compares a customer's whole past before and after, without looking at the period. Every date on
// which they had other bands at any time is still that of a fact.
fn differences(before: [Fact], after: [Fact], customer: Customer) -> List<Entry> {
  var runs = after.map(fact => fact.date).sorted().map(from => Entry {
    customer,
    from,
    until: none,
    was: bands_on(before, customer, from),
    now: bands_on(after, customer, from),
  })

  runs.dedup_by(run => (run.was, run.now))
  List
    .filled_by(runs.size, at => Entry { ..runs[at], until: runs.get(at + 1)?.from })
    .filter(run => run.was != run.now)
}

// Returns the bands, start and end of each run of days that have the same bands. Only the last fact
// of a date counts.
fn versions_of(facts: [Fact], customer: Customer) -> List<(Bands?, Date, Date?)> {
  var changes =
    facts_about(facts, customer).filter(fact => bands_on(facts, customer, fact.date) == fact.bands)

  changes.dedup_by(fact => fact.bands)
  List.filled_by(changes.size, at => {
    (some(changes[at].bands), changes[at].date, changes.get(at + 1)?.date)
  })
}

// Returns the dates on which an answer could change, and those beside them.
fn dates_to_try(facts: [Fact], customer: Customer) -> List<Date> {
  var dates = Set.of(Day.all.map(day => day.date))
  for fact in facts_about(facts, customer) {
    dates.extend([-1, 0, 1].filter_map(days => fact.date.plus_days(days)))
  }

  dates.keys()
}

fn expect_agreement(dimension: Dimension<Customer, Bands>, facts: [Fact]) {
  profiles = listed(facts)
  expect dimension.keys().map(key => key.number()) == profiles.map(((number, _)) => number)
  for at, bands in combinations(facts) {
    key = ProfileKey<Bands>.from_number(u64(at))
    if profiles.has((u64(at), bands)) {
      expect dimension.bands_of(key) == bands and dimension.key_of(bands) == key
    } else {
      expect dimension.bands_of(key) is none and dimension.key_of(bands) is none
    }
  }

  expect dimension.customers() == Set.of(facts.map(fact => fact.customer)).keys()
  for customer in Customer.all {
    versions = dimension.versions(customer).map(version => {
      (copy dimension.bands_of(version.key), version.from, version.until)
    })

    expect versions == versions_of(facts, customer)
    expect dimension.last_loaded(customer) == facts_about(facts, customer).last()?.date
    expect dimension.current_key(customer) == dimension.key_on(customer, Day.last.date)
    for date in dates_to_try(facts, customer) {
      expect dimension.bands_on(customer, date) == bands_on(facts, customer, date)
      expect dimension.versions(customer).count(version => version.covers(date))
        == Int(bands_on(facts, customer, date) is not none)
    }
  }
}

fn attempt_load(edit dimension: Dimension<Customer, Bands>, load: Load) -> Outcome {
  dimension.load(load.date, load.rows, values => load.lookup.band(values)) catch failure {
    return match failure {
      Refusal(refusal) => :refused(refusal)
      NoBand(no_band) => :no_band(no_band.values)
    }
  }

  :loaded
}

fn attempt_correction(
  edit dimension: Dimension<Customer, Bands>,
  correct: fn(
    edit Dimension<Customer, Bands>,
  ) -> List<KeyChange<Customer, Bands>> fails CorrectionRefusal | NoBand,
) -> Outcome {
  report = correct(edit dimension) catch failure {
    return match failure {
      CorrectionRefusal(refusal) => :not_corrected(refusal)
      NoBand(no_band) => :no_band(no_band.values)
    }
  }

  :corrected(entries(dimension, report))
}

fn attempt_redating(
  edit dimension: Dimension<Customer, Bands>,
  load: Load,
  typed: Date,
  files: [File<Customer, Values>],
) -> Outcome {
  report = dimension.redate(
    typed,
    load.date,
    files,
    values => load.lookup.band(values),
  ) catch failure {
    return match failure {
      RedatingRefusal(refusal) => :not_redated(refusal)
      NoBand(no_band) => :no_band(no_band.values)
    }
  }

  :redated(entries(dimension, report.changes), report.starts_later)
}

fn entries(
  dimension: Dimension<Customer, Bands>,
  report: [KeyChange<Customer, Bands>],
) -> List<Entry> {
  report.map(change => Entry {
    customer: change.customer,
    from: change.from,
    until: change.until,
    was: change.old_key.map(key => copy dimension.bands_of(key) else panic("it resolves")),
    now: copy dimension.bands_of(change.new_key),
  })
}

fn restarted(take warehouse: Warehouse, restart: Restart) -> Warehouse? {
  match restart {
    :no => warehouse
    :from_json => json.try_decode<Warehouse>(json.encode(warehouse))
    :from_bytes => bytes.try_decode<Warehouse>(bytes.encode(warehouse))
  }
}

fn run_both(loads: [Load]) { run_steps(loads.map(load => Step.load(load))) }

fn run_steps(steps: [Step]) {
  var warehouse = Warehouse { dimension: Dimension.new() }, facts = List<Fact>()
  var files = List<File<Customer, Values>>()
  for step in steps {
    restart = match step {
      :load(load) => {
        outcome = attempt_load(edit warehouse.dimension, load)
        expect outcome == model_load(edit facts, load)
        if outcome is :loaded { files.push(File { effective: load.date, rows: load.rows }) }
        load.then
      }
      :correct(load, until) => {
        outcome = attempt_correction(edit warehouse.dimension, (edit dimension) => {
          dimension.correct(load.date, until, load.rows, values => load.lookup.band(values))
        })

        expect outcome == model_correct(edit facts, load, until)
        load.then
      }
      :load_late(load) => {
        outcome = attempt_correction(edit warehouse.dimension, (edit dimension) => {
          dimension.load_late(load.date, load.rows, files, values => load.lookup.band(values))
        })

        expect outcome == model_load_late(edit facts, load, files)
        if outcome is :corrected(_) { files.push(File { effective: load.date, rows: load.rows }) }
        load.then
      }
      :redate(load, typed) => {
        files.push(File { effective: load.date, rows: load.rows })
        outcome = attempt_redating(edit warehouse.dimension, load, typed, files)
        expect outcome == model_redate(edit facts, load, typed, files)
        if outcome is not :redated(_, _) { _ = files.pop() }
        load.then
      }
      :clear(then) => {
        cleared = warehouse.dimension.clear_unused_profiles()
        expect cleared.map(profile => (profile.key.number(), profile.bands))
          == model_clear(edit facts)
        then
      }
    }

    warehouse = restarted(warehouse, restart) else panic("it reads back")
    expect_agreement(warehouse.dimension, facts)
  }
}

test "any loads agree with the model" (
  loads: List<(Day, List<Row<Customer, Values>>, Lookup, Restart)>,
) {
  run_both(loads.map(((day, rows, lookup, then)) => Load { date: day.date, rows, lookup, then }))
}

test "loads on any dates agree with the model" (loads: List<Load>) { run_both(loads) }

// Loads of any size and order are mostly refused, so these are the ones that build long histories.
test "one-row loads in date order agree with the model" (
  loads: List<(Day, Row<Customer, Values>, Lookup, Restart)>,
) {
  in_order = loads.sorted_by(((day, _, _, _)) => Int(day))
  run_both(in_order.map(((day, row, lookup, then)) => Load {
    date: day.date,
    rows: [row],
    lookup,
    then,
  }))
}

// A late row that agrees with the history is rare by chance, so this runs the same loads again.
test "loads that are run twice agree with the model" (
  loads: List<(Day, Row<Customer, Values>, Lookup)>,
) {
  once = loads
    .sorted_by(((day, _, _)) => Int(day))
    .map(((day, row, lookup)) => { Load { date: day.date, rows: [row], lookup, then: :no } })

  run_both(once + once)
}

test "steps of every kind on any dates agree with the model" (steps: List<Step>) {
  run_steps(steps)
}

type Kind = load | correct(until: Day?)

fn Kind.step(self, load: Load) -> Step {
  match self {
    :load => :load(load)
    :correct(until) => :correct(load, until?.date)
  }
}

test "any loads and corrections agree with the model" (
  steps: List<(Kind, Day, List<Row<Customer, Values>>, Lookup, Restart)>,
) {
  run_steps(steps.map(((kind, day, rows, lookup, then)) => {
    kind.step(Load { date: day.date, rows, lookup, then })
  }))
}

// Steps of many rows are mostly refused, so these are the ones that leave profiles to clear, and
// bring them back.
test "one-row loads and corrections with clearings between them agree with the model" (
  steps: List<(Kind, Day, Row<Customer, Values>, Restart, Restart?)>,
) {
  run_steps(steps.flat_map(((kind, day, row, then, clearing)) => {
    load = Load { date: day.date, rows: [row], lookup: Lookup { width: 2, unbanded: none }, then }
    var both: List<Step> = [kind.step(load)]
    if clearing is some(restart) { both.push(:clear(restart)) }
    both
  }))
}

// These files list nobody twice, so most of them get in, and late ones meet long histories.
test "late files among loads and corrections agree with the model" (
  steps: List<(Kind?, Day, Map<Customer, Values>, Lookup, Restart)>,
) {
  run_steps(steps.map(((kind, day, file, lookup, then)) => {
    rows = file.map((customer, values) => Row { customer, values })
    load = Load { date: day.date, rows, lookup, then }
    kind?.step(load) else :load_late(load)
  }))
}

// A file that has a typed date is loaded with that, and then redated.
test "undone dates among loads and corrections agree with the model" (
  steps: List<(Kind, Day, Day?, Map<Customer, Values>, Lookup, Restart)>,
) {
  run_steps(steps.flat_map(((kind, day, typed, file, lookup, then)) => {
    rows = file.map((customer, values) => Row { customer, values })
    load = Load { date: day.date, rows, lookup, then }
    var both: List<Step> = [kind.step(Load { ..load, date: (typed else day).date })]
    if typed is some(wrong) { both.push(:redate(load, wrong.date)) }
    both
  }))
}

// Few generated corrections meet a long history, so this gives Ann every history of two tiers on
// four days, and tries every period on it.
test "every correction of every short history agrees with the model" {
  var steps = List<Step>()
  for day in [Day.old_year, Day.new_year, Day.leap_day, Day.after_leap] {
    if each(true, false) { steps.push(:load(ann_on(day, each(Tier.all)))) }
  }

  until = if each(true, false) { some(each(Day.all).date) } else { none }
  steps.push(:correct(ann_on(each(Day.all), :gold), until))
  run_steps(steps)
}

fn ann_on(day: Day, tier: Tier) -> Load {
  rows = [Row { customer: Customer.ann, values: Values { income: 0, tier } }]
  Load { date: day.date, rows, lookup: Lookup { width: 2, unbanded: none }, then: :no }
}
