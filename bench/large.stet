// Loads a million customers three times, and then saves and restores them. It does that once with a
// few profiles, and once with over a million. test/large.sh runs it.

import bytes { Bytes }
import profiles { Dimension, Row }
import time { Date }

const customer_count = 1_000_000

data Warehouse { dimension: Dimension<Int, Int> }
Warehouse is Bytes

fn first_of(month: Int) -> Date { Date.of(2026, month, 1) else panic("a year has 12 months") }

// Each month every income rises by one, which takes a tenth of the customers into a new band.
fn income_of(customer: Int, month: Int, income_count: Int) -> Int {
  customer * 11 % income_count + month
}

fn survives_a_restart(income_count: Int, expected_profiles: Int) -> Bool {
  var warehouse = Warehouse { dimension: Dimension.new() }
  for month in 1..=3 {
    rows = List.filled_by(customer_count, customer => {
      Row { customer, values: income_of(customer, month, income_count) }
    })

    warehouse.dimension.load(first_of(month), rows, income => income / 10)
  }

  restored = bytes.try_decode<Warehouse>(bytes.encode(warehouse)) else panic("it reads back")
  before = warehouse.dimension
  after = restored.dimension
  profile_count = after.keys().size
  version_count = after.customers().sum(id => after.versions(id).size)
  changed_keys = before.keys().count(key => after.bands_of(key) != before.bands_of(key))
  wrong_customers = before.customers().count(id => {
    after.versions(id) != before.versions(id) or [1, 2, 3].any(month => {
      after.bands_on(id, first_of(month)) != income_of(id, month, income_count) / 10
    })
  })

  Console.print("{profile_count} profiles and {version_count} versions")
  Console.print(
    "{changed_keys} keys changed their meaning, and {wrong_customers} customers are wrong"
  )
  (profile_count, version_count, changed_keys, wrong_customers)
    == (expected_profiles, 1_200_000, 0, 0)
}

fn main() -> u8 {
  if survives_a_restart(1000, 101) and survives_a_restart(11_000_000, 1_100_000) { 0 } else { 1 }
}
