#!/bin/sh
# Proves and runs a program that loads and corrects under `must not panic`. It matches a load's two
# refusals with no branch for any other, as programs from before corrections do.
set -eu
. test/helpers.sh

start_importer user

cat > src/job.stet <<'END'
must not panic

import time { Date }
import warehouse/profiles { Dimension, KeyChange, Row }

pub fn load(edit dimension: Dimension<Text, Text>, date: Date, rows: [Row<Text, Text>]) -> Text {
  dimension.load(date, rows, v => v) catch refusal {
    return match refusal {
      :conflicting(_) => "conflicting"
      :late(_, _) => "late"
    }
  }

  "loaded"
}

pub fn correct(
  edit dimension: Dimension<Text, Text>,
  from: Date,
  until: Date?,
  rows: [Row<Text, Text>],
) -> List<KeyChange<Text, Text>>? {
  dimension.correct(from, until, rows, v => v) catch _ { return none }
}

// The package is proved again for each pair of types, and these are harder than plain text.
pub type Tier = basic | silver | gold
pub data Bands { age: Int, tier: Tier, region: Text }

pub fn correct_records(
  edit dimension: Dimension<(Int, Text), Bands>,
  from: Date,
  until: Date?,
  rows: [Row<(Int, Text), Bands>],
) -> List<KeyChange<(Int, Text), Bands>>? {
  dimension.correct(from, until, rows, v => v) catch _ { return none }
}
END

cat > src/main.stet <<'END'
import time { Date }
import warehouse/profiles { Dimension, Row }
import ./job

fn first_of(month: Int) -> Date { Date.of(2026, month, 1) else panic("a year has 12 months") }

fn ann(tier: Str) -> List<Row<Text, Text>> { [Row { customer: "Ann", values: tier }] }

fn main() {
  var dimension = Dimension<Text, Text>.new()
  for (month, tier) in [(1, "silver"), (3, "silver"), (2, "gold")] {
    Console.print(job.load(edit dimension, first_of(month), ann(tier)))
  }

  report = job.correct(edit dimension, first_of(2), first_of(3), ann("gold")) else panic("refused")
  for change in report {
    until = change.until else panic("it has an end")
    old_key = change.old_key else panic("she had a version")
    keys = "{old_key.number()} to {change.new_key.number()}"
    Console.print("{change.customer}, {change.from} until {until}, {keys}")
  }
}
END

prove_and_expect 'loaded
loaded
late
Ann, 2026-02-01 until 2026-03-01, 0 to 1'
