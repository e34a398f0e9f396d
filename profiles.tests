import ./helpers { contents, march }

type Tier = basic | gold
data Values { age: Int, income: Int, tier: Tier }
data Bands { decade: Int, is_high_income: Bool, tier: Tier }
data NegativeIncome {}

fn band(values: Values) -> Bands {
  if values.income < 0 { fail NegativeIncome {} }
  Bands { decade: values.age / 10, is_high_income: values.income >= 50_000, tier: values.tier }
}

fn row(
  customer: Str,
  age: Int = 31,
  income: Int = 20_000,
  tier: Tier = :basic,
) -> Row<Text, Values> {
  Row { customer, values: Values { age, income, tier } }
}

fn with_ann_on(date: Date) -> Dimension<Text, Bands> {
  var dimension = Dimension<Text, Bands>.new()
  dimension.load(date, [row("ann")], band)
  dimension
}

fn spans(dimension: Dimension<Text, Bands>, customer: Str) -> List<(Date, Date?)> {
  dimension.versions(customer).map(version => (version.from, version.until))
}

test "customers with the same bands share a key, within a load and across loads" {
  var dimension = Dimension<Text, Bands>.new()
  dimension.load(march(1), [row("ann", age: 31), row("bo", age: 39), row("cy", age: 40)], band)
  dimension.load(march(2), [row("di", income: 49_999)], band)
  key = dimension.current_key("ann") else panic("Ann was loaded")
  expect dimension.current_key("bo") == key and dimension.current_key("di") == key
  expect dimension.current_key("cy") != key and dimension.keys().size == 2
  expect dimension.bands_of(key) == Bands { decade: 3, is_high_income: false, tier: :basic }
  expect dimension.customers() == ["ann", "bo", "cy", "di"]
}

test "values that move within their bands add no version" {
  var dimension = with_ann_on(march(1))
  dimension.load(march(5), [row("ann", age: 32, income: 49_999)], band)
  expect spans(dimension, "ann") == [(march(1), none)]
}

test "a change in any one band adds a version, and closes the previous one on that date" {
  var dimension = with_ann_on(march(1))
  changed = each(row("ann", age: 40), row("ann", income: 50_000), row("ann", tier: :gold))
  dimension.load(march(5), [changed], band)
  expect spans(dimension, "ann") == [(march(1), march(5)), (march(5), none)]
  expect dimension.bands_on("ann", march(4)) == band(row("ann").values)
  expect dimension.bands_on("ann", march(5)) == band(changed.values)
}

test "a return to earlier bands reuses their key in a new version" {
  var dimension = with_ann_on(march(1))
  dimension.load(march(5), [row("ann", tier: :gold)], band)
  dimension.load(march(9), [row("ann")], band)
  expect dimension.versions("ann").map(version => version.key.number()) == [0, 1, 0]
}

test "a customer who's missing from a load keeps their version open" {
  var dimension = with_ann_on(march(1))
  dimension.load(march(5), [row("bo", tier: :gold)], band)
  dimension.load(march(6), List<Row<Text, Values>>(), band)
  expect spans(dimension, "ann") == [(march(1), none)]
  expect dimension.last_loaded("ann") == march(1)
}

test "nothing is known of a stranger, or of a customer before their first load" {
  dimension = with_ann_on(march(5))
  expect dimension.versions("bo").is_empty() and dimension.current_key("bo") is none
  expect dimension.key_on("bo", march(5)) is none and dimension.key_on("ann", march(4)) is none
}

test "the later of two loads on one date wins" {
  var dimension = with_ann_on(march(1))
  dimension.load(march(1), [row("ann", tier: :gold)], band)
  expect spans(dimension, "ann") == [(march(1), none)]
  expect dimension.bands_on("ann", march(1))?.tier == :gold
}

test "a load that's run again undoes another load of its date, or is refused after a later load" {
  var dimension = with_ann_on(march(1))
  dimension.load(march(1), [row("ann", tier: :gold)], band)

  var moved_on = copy dimension
  moved_on.load(march(5), [row("ann", tier: :gold)], band)
  expect moved_on.load(march(1), [row("ann")], band) fails Refusal.late(0, march(5))

  dimension.load(march(1), [row("ann")], band)
  expect dimension.bands_on("ann", march(1))?.tier == :basic
}

test "a change that's taken back on its date leaves no version" {
  var dimension = with_ann_on(march(1))
  dimension.load(march(5), [row("ann", tier: :gold)], band)
  dimension.load(march(5), [row("ann")], band)
  expect spans(dimension, "ann") == [(march(1), none)]
  expect dimension.key_on("ann", march(5)) == dimension.key_on("ann", march(4))
}

test "a customer may be listed twice only with the same bands" {
  var dimension = Dimension<Text, Bands>.new()
  rows = [row("ann"), row("bo"), row("ann", tier: :gold)]
  expect dimension.load(march(1), rows, band) fails Refusal.conflicting(2)
  expect dimension.customers().is_empty() and dimension.keys().is_empty()

  dimension.load(march(1), [row("ann", age: 31), row("ann", age: 32)], band)
  expect spans(dimension, "ann") == [(march(1), none)]
}

test "a late change is refused, even if the later load added no version" {
  var dimension = with_ann_on(march(2))
  dimension.load(march(9), [row("ann")], band)
  before = contents(dimension)
  rows = [row("bo", age: 70), row("ann", tier: :gold)]
  expect dimension.load(march(each(1, 2, 8)), rows, band) fails Refusal.late(1, march(9))
  expect contents(dimension) == before
}

test "an old load can be run again, and may bring a customer that it missed" {
  var dimension = with_ann_on(march(1))
  dimension.load(march(9), [row("ann", tier: :gold)], band)
  dimension.load(march(1), [row("ann"), row("bo")], band)
  expect spans(dimension, "ann") == [(march(1), march(9)), (march(9), none)]
  expect spans(dimension, "bo") == [(march(1), none)]
  expect dimension.last_loaded("ann") == march(9)
}

test "a lookup's failure reaches the caller, and nothing changes" {
  var dimension = with_ann_on(march(1))
  rows = [row("ann", tier: :gold), row("bo", income: -1)]
  expect dimension.load(march(5), rows, band) fails NegativeIncome {}
  expect contents(dimension) == contents(with_ann_on(march(1)))
}

port Thresholds {
  high_income() readonly -> Int
}

type FixedThreshold { amount: Int }

FixedThreshold is Thresholds {
  fn high_income(self) -> Int { @amount }
}

test "a lookup may consult a table, and a new threshold leaves old keys as they were" {
  var dimension = Dimension<Text, Bool>.new()
  for (day, amount) in [(1, 50_000), (5, 10_000)] {
    with Thresholds = FixedThreshold { amount } {
      dimension.load(march(day), [row("ann")], values => values.income >= Thresholds.high_income())
    }
  }

  expect dimension.versions("ann").map(version => dimension.bands_of(version.key) == true)
    == [false, true]
}

expect "{Refusal.conflicting(2)}"
  == "rows[2] puts a customer in other bands than an earlier row does"

expect "{Refusal.late(1, march(9))}" == "rows[1] would change a history that runs to 2026-03-09"

test "each row is banded once, so a table that changes during a load can't split its answer" {
  var dimension = Dimension<Text, Bool>.new()
  with Thresholds = FixedThreshold { amount: 50_000 } {
    Thresholds.high_income.answer_next(10_000)
    dimension.load(march(1), [row("ann"), row("bo")], values => {
      values.income >= Thresholds.high_income()
    })

    expect Thresholds.high_income.calls.size == 2
  }

  expect dimension.bands_on("ann", march(1)) == true and dimension.bands_on("bo", march(1)) == false
}

test "a lookup's failure is reported ahead of an earlier row's refusal" {
  var dimension = with_ann_on(march(5))
  rows = [row("ann", tier: :gold), row("bo", income: -1)]
  expect dimension.load(march(1), rows, band) fails NegativeIncome {}
}

test "a history can run from the first possible date to the last" {
  first = Date { year: 0, month: 1, day: 1 }
  last = Date { year: 9999, month: 12, day: 31 }
  var dimension = with_ann_on(first)
  dimension.load(last, [row("ann", tier: :gold)], band)
  expect spans(dimension, "ann") == [(first, last), (last, none)]
  expect dimension.bands_on("ann", first)?.tier == :basic
  expect dimension.bands_on("ann", Date { ..last, day: 30 })?.tier == :basic
  expect dimension.bands_on("ann", last)?.tier == :gold

  // This is the cost of a mistyped year. README.md says how to undo that load.
  expect dimension.load(march(1), [row("ann", age: 40)], band) fails Refusal.late(0, last)
}
