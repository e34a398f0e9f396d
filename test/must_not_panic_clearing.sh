#!/bin/sh
# Proves and runs a program that loads, clears and restores under `must not panic`.
set -eu
. test/helpers.sh

start_importer user

cat > src/job.stet <<'END'
must not panic

import time { Date }
import warehouse/profiles { Dimension, Profile, Row }

pub fn run(edit dimension: Dimension<Text, Text>) -> List<Profile<Text>>? {
  jan_1 = Date { year: 2026, month: 1, day: 1 }
  feb_1 = Date { year: 2026, month: 2, day: 1 }
  for (date, tier) in [(jan_1, "silver"), (feb_1, "gold"), (feb_1, "silver")] {
    rows = [Row<Text, Text> { customer: "Ann", values: tier }]
    dimension.load(date, rows, v => v) catch _ { return none }
  }

  dimension.clear_unused_profiles()
}

// The package is proved again for each pair of types, and these are harder than plain text.
pub type Tier = basic | silver | gold
pub data Bands { age: Int, tier: Tier, region: Text }

pub fn clear_and_restore(
  edit dimension: Dimension<(Int, Text), Bands>,
) -> Dimension<(Int, Text), Bands>? {
  _ = dimension.clear_unused_profiles()
  Dimension<(Int, Text), Bands>.from_stand_in(dimension.stand_in())
}
END

cat > src/main.stet <<'END'
import warehouse/profiles { Dimension }
import ./job

fn main() {
  var dimension = Dimension<Text, Text>.new()
  cleared = job.run(edit dimension) else panic("refused")
  for profile in cleared { Console.print("{profile.key.number()}, {profile.bands}") }
}
END

prove_and_expect "1, gold"
