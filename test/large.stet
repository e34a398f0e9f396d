// Loads a million customers three times, and then saves and restores them, in a real build.

import bytes { Bytes }
import profiles { Dimension, Row }
import time { Date }

const customer_count = 1_000_000

data Warehouse { dimension: Dimension<Int, Int> }
Warehouse is Bytes

fn main() -> u8 {
  var warehouse = Warehouse { dimension: Dimension.new() }

  // Each month every income rises by one, which takes a tenth of the customers into a new band.
  for month in 1..=3 {
    rows = List.filled_by(customer_count, customer => {
      Row { customer, values: customer % 1000 + month }
    })

    warehouse.dimension.load(Date { year: 2026, month, day: 1 }, rows, income => income / 10)
  }

  restored = bytes.try_decode<Warehouse>(bytes.encode(warehouse)) else panic("it reads back")
  profile_count = restored.dimension.keys().size
  version_count = restored.dimension.customers().sum(id => restored.dimension.versions(id).size)
  Console.print("{profile_count} profiles and {version_count} versions")
  if profile_count == 101 and version_count == 1_200_000 { 0 } else { 1 }
}
