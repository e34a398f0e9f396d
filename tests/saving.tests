import bytes { Bytes }
import json { Json }
import profiles { Dimension, Refusal, Row }
import ../helpers { march }

data Bands { tier: Text }
data Warehouse { dimension: Dimension<Int, Bands> }
Warehouse is Json, Bytes

fn load(edit warehouse: Warehouse, day: Int, customer: Int, tier: Str) {
  warehouse.dimension.load(march(day), [Row { customer, values: tier }], name => Bands {
    tier: name,
  })
}

fn sample() -> Warehouse {
  var warehouse = Warehouse { dimension: Dimension.new() }
  load(edit warehouse, 1, 7, "basic")
  load(edit warehouse, 5, 7, "gold")
  load(edit warehouse, 9, 7, "gold")
  load(edit warehouse, 20, 8, "basic")
  warehouse
}

// Users keep files in this layout, so a later version of the package has to read it too.
const saved: Text =
  `{"dimension":{"profiles":[[[[0,0],{"tier":"basic"}],[[1,0],{"tier":"gold"}]],[]],`
    + `"customers":[{"customer":7,"versions":[{"key":[0,0],"from":"2026-03-01","until":"2026-03-05"},`
    + `{"key":[1,0],"from":"2026-03-05"}],"last_loaded":"2026-03-09"},`
    + `{"customer":8,"versions":[{"key":[0,0],"from":"2026-03-20"}],"last_loaded":"2026-03-20"}]}}`

expect json.encode(sample()) == saved

test "loads carry on after a restart, with the same keys" {
  var warehouse = json.decode<Warehouse>(saved)
  expect load(edit warehouse, 8, 7, "basic") fails Refusal.late(0, march(9))
  load(edit warehouse, 10, 7, "silver")
  load(edit warehouse, 11, 7, "basic")
  expect warehouse.dimension.versions(7).map(version => version.key.number()) == [0, 1, 2, 0]
}

test "saved data that breaks a rule is refused" {
  (good, bad) = each(
    (`"tier":"gold"`, `"tier":"basic"`),  // Two keys have the same bands.
    (`"key":[1,0]`, `"key":[2,0]`),  // A key doesn't resolve.
    (`"key":[1,0]`, `"key":[0,0]`),  // A version changes nothing.
    (`"until":"2026-03-05"`, `"until":"2026-03-04"`),  // There's a gap.
    (`"until":"2026-03-05"`, `"until":"2026-03-06"`),  // There's an overlap.
    (`,"until":"2026-03-05"`, ""),  // Two versions are open.
    (`"from":"2026-03-20"`, `"from":"2026-03-20","until":"2026-03-21"`),  // None is open.
    (`"from":"2026-03-01"`, `"from":"2026-03-06"`),  // A version ends before it starts.
    (`"last_loaded":"2026-03-09"`, `"last_loaded":"2026-03-04"`),  // It's before the last change.
    (`{"key":[0,0],"from":"2026-03-20"}`, ""),  // A customer has no version.
    (`"customer":8`, `"customer":7`),  // A customer is listed twice.
  )

  expect saved.contains(good)
  expect json.try_decode<Warehouse>(saved.replace(good, bad)) is none
}

type Day = Int where 1 <= it <= 5
type Tier = basic | silver | gold

test "a restart after each load makes no difference" (loads: List<(Day, Bool, Tier)>) {
  var kept = Warehouse { dimension: Dimension.new() }
  var restarted = Warehouse { dimension: Dimension.new() }
  for (day, customer, tier) in loads.sorted_by(((day, _, _)) => day) {
    load(edit kept, day, Int(customer), tier.name)
    load(edit restarted, day, Int(customer), tier.name)
    restarted = bytes.try_decode<Warehouse>(bytes.encode(restarted)) else panic("it reads back")
    expect json.encode(restarted) == json.encode(kept)
  }
}

test "saved keys that don't count up from 0 are refused" {
  (good, bad) = each(
    (`[1,0]`, `[1,1]`),         // A key's number is too high.
    (`]],[]]`, `]],[[2,0]]]`),  // A key was given out, and its profile is gone.
    (
      // The keys are out of order.
      `[[0,0],{"tier":"basic"}],[[1,0],{"tier":"gold"}]`,
      `[[1,0],{"tier":"gold"}],[[0,0],{"tier":"basic"}]`,
    ),
  )

  expect saved.contains(good)
  expect json.try_decode<Warehouse>(saved.replace(good, bad)) is none
}
