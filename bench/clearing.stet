// Clears a million unused profiles among a million customers, saves and restores the result, and
// brings those profiles back. test/large.sh runs it.

import bytes { Bytes }
import profiles { Dimension, Row }
import time { Date }
import ./helpers { timed }

const customer_count = 1_000_000
const jan_1 = Date { year: 2026, month: 1, day: 1 }

data Warehouse is Bytes { dimension: Dimension<Int, Text> }

fn in_cents(customer: Int) -> Text { "{customer * 100} cents" }

fn in_dollars(customer: Int) -> Text { "{customer} dollars" }

fn main() {
  // Each customer gets a profile of their own, and then another in its place.
  everyone = List.filled_by(customer_count, customer => Row { customer, values: customer })
  var dimension = Dimension<Int, Text>.new()
  dimension.load(jan_1, everyone, in_cents)
  _ = dimension.correct(jan_1, none, everyone, in_dollars)

  timed("clearing a million profiles", () => {
    cleared = dimension.clear_unused_profiles()
    cleared.size == customer_count and every at, profile in cleared {
      profile.key.number() == u64(at) and profile.bands == in_cents(at)
    }
  })

  timed("a restart", () => {
    file = bytes.encode(Warehouse { dimension })
    dimension = (bytes.try_decode<Warehouse>(file) else panic("it reads back")).dimension
    keys = dimension.keys()
    keys.size == customer_count and every at, key in keys {
      key.number() == u64(customer_count + at) and dimension.bands_on(at, jan_1) == in_dollars(at)
    }
  })

  timed("a clearing with nothing to clear", () => dimension.clear_unused_profiles().is_empty())

  timed("a load that brings them all back", () => {
    dimension.load(jan_1, everyone, in_cents)
    dimension.keys().size == 2 * customer_count
      and everyone.all(row => dimension.current_key(row.customer)?.number() == u64(row.customer))
  })
}
