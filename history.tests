import ./helpers { march }

const low = Id<Text>.from_number(0)
const high = Id<Text>.from_number(1)

test "a change closes the previous version on the date that the new one opens" {
  var history = History.new(low, march(1))
  history.advance(high, march(10))
  expect history.versions == [
    Version { key: low, from: march(1), until: march(10) },
    Version { key: high, from: march(10), until: none },
  ]
}

test "the same profile adds no version, but its date is remembered" {
  var history = History.new(low, march(1))
  history.advance(low, march(10))
  expect history.versions == [Version { key: low, from: march(1), until: none }]
  expect history.last_loaded == march(10)
}

test "the day of a change belongs to the new version" {
  var history = History.new(low, march(2))
  history.advance(high, march(10))
  expect history.key_on(march(1)) is none
  expect history.key_on(march(2)) == low and history.key_on(march(9)) == low
  expect history.key_on(march(10)) == high and history.key_on(march(31)) == high
  expect not history.versions[0].covers(march(10)) and history.versions[1].covers(march(10))
}

test "a version that's replaced on its first day goes" {
  var history = History.new(low, march(1))
  history.advance(high, march(1))
  expect history.versions == [Version { key: high, from: march(1), until: none }]
  expect history.key_on(march(1)) == high
}

fn low_high_low() -> History<Text> {
  var history = History.new(low, march(5))
  history.advance(high, march(10))
  history.advance(low, march(20))
  history
}

test "a correction inside a version cuts it in two" {
  var history = History.new(low, march(1))
  history.correct(high, march(10), march(20))
  expect history.versions == [
    Version { key: low, from: march(1), until: march(10) },
    Version { key: high, from: march(10), until: march(20) },
    Version { key: low, from: march(20), until: none },
  ]

  expect history.last_loaded == march(20)
}

test "a correction joins the versions beside it that have its key" {
  var history = low_high_low()
  history.correct(low, march(each(5, 9, 10)), march(each(20, 21)))
  expect history.versions == [Version { key: low, from: march(5), until: none }]
}

test "a correction may begin before the first version, and end on its first day" {
  var history = low_high_low()
  history.correct(high, march(1), march(5))
  expect history.versions[0] == Version { key: high, from: march(1), until: march(5) }
  expect history.versions[1..] == low_high_low().versions and history.last_loaded == march(20)
}

test "a correction with no end drops the later versions, and takes the last loaded date back" {
  var history = low_high_low()
  history.correct(high, march(7), none)
  expect history.versions == [
    Version { key: low, from: march(5), until: march(7) },
    Version { key: high, from: march(7), until: none },
  ]

  expect history.last_loaded == march(7)
}

test "a period that ends before the first version is reported whole, with no old key" {
  until = march(each(3, 5))
  expect low_high_low().changes("Ann", high, march(1), until)
    == [KeyChange { customer: "Ann", from: march(1), until, old_key: none, new_key: high }]
}
