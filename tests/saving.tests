import bytes { Bytes }
import codec
import json { Json }
import profiles { Dimension, Refusal, Row, Saved }
import ../helpers { march }

data Bands { tier: Text }
data Warehouse { dimension: Dimension<Int, Bands> }
Warehouse is Json, Bytes

fn load(edit warehouse: Warehouse, day: Int, customer: Int, tier: Str) {
  warehouse.dimension.load(march(day), [Row { customer, values: tier }], name => Bands {
    tier: name,
  })
}

fn sample() -> Warehouse {
  var warehouse = Warehouse { dimension: Dimension.new() }
  load(edit warehouse, 1, 7, "basic")
  load(edit warehouse, 5, 7, "gold")
  load(edit warehouse, 9, 7, "gold")
  load(edit warehouse, 20, 8, "basic")
  warehouse
}

// Users keep files in this layout, so a later version of the package has to read it too.
const saved: Text =
  `{"dimension":{"profiles":[[[[0,0],{"tier":"basic"}],[[1,0],{"tier":"gold"}]],[]],`
    + `"customers":[{"customer":7,"versions":[{"key":[0,0],"from":"2026-03-01","until":"2026-03-05"},`
    + `{"key":[1,0],"from":"2026-03-05"}],"last_loaded":"2026-03-09"},`
    + `{"customer":8,"versions":[{"key":[0,0],"from":"2026-03-20"}],"last_loaded":"2026-03-20"}]}}`

expect json.encode(sample()) == saved

// The same sample, as this version of the package writes it in bytes.
const saved_hex: Text = "81e80d82fd734d846262626200008158e9456261736963626201008158e944676f6c64"
  + "60a203a40e1d4a1a9807192950a203b815fa9b79a0192150192550620000192550e062010008193450a103b815"
  + "fa9b79a0193450e0620000"

test "bytes that an earlier version saved still read back" {
  file = codec.from_hex(saved_hex) else panic("it's hex")
  warehouse = bytes.try_decode<Warehouse>(file) else panic("it reads back")
  expect json.encode(warehouse) == saved
}

test "loads carry on after a restart, with the same keys" {
  var warehouse = json.decode<Warehouse>(saved)
  expect load(edit warehouse, 8, 7, "basic") fails Refusal.late(0, march(9))
  load(edit warehouse, 10, 7, "silver")
  load(edit warehouse, 11, 7, "basic")
  expect warehouse.dimension.versions(7).map(version => version.key.number()) == [0, 1, 2, 0]
}

test "saved data that breaks a rule is refused" {
  (good, bad) = each(
    (`"tier":"gold"`, `"tier":"basic"`),  // Two keys have the same bands.
    (`"key":[1,0]`, `"key":[2,0]`),  // A key doesn't resolve.
    (`"key":[1,0]`, `"key":[0,0]`),  // A version changes nothing.
    (`"until":"2026-03-05"`, `"until":"2026-03-04"`),  // There's a gap.
    (`"until":"2026-03-05"`, `"until":"2026-03-06"`),  // There's an overlap.
    (`,"until":"2026-03-05"`, ""),  // Two versions are open.
    (`"from":"2026-03-20"`, `"from":"2026-03-20","until":"2026-03-21"`),  // None is open.
    (`"from":"2026-03-01"`, `"from":"2026-03-06"`),  // A version ends before it starts.
    (`"last_loaded":"2026-03-09"`, `"last_loaded":"2026-03-04"`),  // It's before the last change.
    (`{"key":[0,0],"from":"2026-03-20"}`, ""),  // A customer has no version.
    (`"customer":8`, `"customer":7`),  // A customer is listed twice.
  )

  expect saved.contains(good)
  expect json.try_decode<Warehouse>(saved.replace(good, bad)) is none
}

type Day = Int where 1 <= it <= 5
type Tier = basic | silver | gold

test "a restart after each load makes no difference" (loads: List<(Day, Bool, Tier)>) {
  var kept = Warehouse { dimension: Dimension.new() }
  var restarted = Warehouse { dimension: Dimension.new() }
  for (day, customer, tier) in loads.sorted_by(((day, _, _)) => day) {
    load(edit kept, day, Int(customer), tier.name)
    load(edit restarted, day, Int(customer), tier.name)
    restarted = bytes.try_decode<Warehouse>(bytes.encode(restarted)) else panic("it reads back")
    expect json.encode(restarted) == json.encode(kept)
  }
}

test "saved keys that don't count up from 0 are refused" {
  (good, bad) = each(
    (`[1,0]`, `[1,1]`),         // A key's number is too high.
    (`]],[]]`, `]],[[2,0]]]`),  // A key was given out, and its profile is gone.
    (
      // The keys are out of order.
      `[[0,0],{"tier":"basic"}],[[1,0],{"tier":"gold"}]`,
      `[[1,0],{"tier":"gold"}],[[0,0],{"tier":"basic"}]`,
    ),
  )

  expect saved.contains(good)
  expect json.try_decode<Warehouse>(saved.replace(good, bad)) is none
}

// This has more profiles, customers and versions of one customer than a byte can count.
test "hundreds of keys and histories keep their meaning across a restart" {
  var warehouse = Warehouse { dimension: Dimension.new() }
  for customer in 1..=300 {
    load(edit warehouse, 1 + customer % 31, customer, "tier {customer}")
    date = march(1).plus_days(customer) else panic("it's within a year")
    warehouse.dimension.load(date, [Row { customer: 0, values: customer }], n => Bands {
      tier: "tier {n}",
    })
  }

  var restored = if each(true, false) {
    json.decode<Warehouse>(json.encode(warehouse))
  } else {
    bytes.try_decode<Warehouse>(bytes.encode(warehouse)) else panic("it reads back")
  }

  expect restored.dimension.customers() == warehouse.dimension.customers()
  expect restored.dimension.versions(0) == warehouse.dimension.versions(0)
  expect restored.dimension.versions(0).size == 300
  for customer in 1..=300 {
    key = warehouse.dimension.current_key(customer) else panic("they were loaded")
    expect restored.dimension.bands_of(key) == Bands { tier: "tier {customer}" }
    expect restored.dimension.versions(customer) == warehouse.dimension.versions(customer)
  }

  load(edit restored, 31, 1, "tier 300")
  load(edit restored, 31, 2, "new tier")
  expect restored.dimension.current_key(1)?.number() == 299
  expect restored.dimension.current_key(2)?.number() == 300
}

// Returns the sample after a load that was meant for March 21, and gave key 2 to platinum.
fn with_mistyped_load() -> Warehouse {
  var warehouse = sample()
  load(edit warehouse, 31, 7, "platinum")
  warehouse
}

test "an earlier copy that's put back whole gives later key numbers out again" {
  key = with_mistyped_load().dimension.current_key(7) else panic("they were loaded")
  var warehouse = json.decode<Warehouse>(saved)
  load(edit warehouse, 21, 8, "silver")
  expect warehouse.dimension.bands_of(key) == Bands { tier: "silver" }
}

// README.md gives this way to undo a load.
test "earlier customers with the latest profiles undo a load, and every key keeps its meaning" {
  earlier = json.decode<Warehouse>(saved).dimension
  latest = with_mistyped_load().dimension
  mixed = Saved { profiles: latest.stand_in().profiles, customers: earlier.stand_in().customers }
  undone = Dimension<Int, Bands>.from_stand_in(mixed) else panic("every key is remembered")
  expect undone.versions(7) == earlier.versions(7) and undone.last_loaded(7) == march(9)

  var warehouse = json.decode<Warehouse>(json.encode(Warehouse { dimension: undone }))
  load(edit warehouse, 21, 8, "silver")
  load(edit warehouse, 21, 7, "platinum")
  expect warehouse.dimension.current_key(8)?.number() == 3
  expect warehouse.dimension.current_key(7) == latest.current_key(7)
  expect latest.keys().all(key => warehouse.dimension.bands_of(key) == latest.bands_of(key))
}

type FewerTiers = basic | gold
data OldBands { tier: FewerTiers, age: Int }
data WiderBands { region: Text = "", tier: Tier, age: Int }
data NarrowerBands { age: Int }
data OldWarehouse is Json, Bytes { dimension: Dimension<Int, OldBands> }
data WiderWarehouse is Json, Bytes { dimension: Dimension<Int, WiderBands> }
data NarrowerWarehouse is Json { dimension: Dimension<Int, NarrowerBands> }

test "saved bands may gain a case or a field, but two profiles may not become one" {
  var before = OldWarehouse { dimension: Dimension.new() }
  rows = [
    Row { customer: 7, values: FewerTiers.basic },
    Row { customer: 8, values: FewerTiers.gold },
  ]
  before.dimension.load(march(1), rows, tier => OldBands { tier, age: 30 })

  wider = if each(true, false) {
    json.decode<WiderWarehouse>(json.encode(before))
  } else {
    bytes.try_decode<WiderWarehouse>(bytes.encode(before)) else panic("it reads back")
  }

  expect wider.dimension.bands_on(8, march(1)) == WiderBands { tier: :gold, age: 30 }
  expect wider.dimension.current_key(8)?.number() == 1
  expect json.try_decode<NarrowerWarehouse>(json.encode(before)) is none
}
