#!/bin/sh
# Proves and runs a program that mends its history from its files under `must not panic`.
set -eu
. test/helpers.sh

start_importer user

cat > src/job.stet <<'END'
must not panic

import time { Date }
import warehouse/profiles { Dimension, File }

pub fn load_late(
  edit dimension: Dimension<Text, Text>,
  file: File<Text, Text>,
  files: [File<Text, Text>],
) -> Bool {
  _ = dimension.load_late(file.effective, file.rows, files, v => v) catch _ { return false }
  true
}

pub fn redate(
  edit dimension: Dimension<Text, Text>,
  typed: Date,
  right: Date,
  files: [File<Text, Text>],
) -> Bool {
  _ = dimension.redate(typed, right, files, v => v) catch _ { return false }
  true
}

// The package is proved again for each pair of types, and these are harder than plain text.
pub type Tier = basic | silver | gold
pub data Bands { age: Int, tier: Tier, region: Text }

pub fn mend_records(
  edit dimension: Dimension<(Int, Text), Bands>,
  file: File<(Int, Text), Bands>,
  typed: Date,
  files: [File<(Int, Text), Bands>],
) -> Bool {
  _ = dimension.redate(typed, file.effective, files, v => v) catch _ { return false }
  _ = dimension.load_late(file.effective, file.rows, files, v => v) catch _ { return false }
  true
}
END

cat > src/main.stet <<'END'
import time { Date }
import warehouse/profiles { Dimension, File, Row }
import ./job

fn ann(month: Int, tier: Str) -> File<Text, Text> {
  effective = Date.of(2026, month, 1) else panic("a year has 12 months")
  File { effective, rows: [Row { customer: "Ann", values: tier }] }
}

fn main() {
  var dimension = Dimension<Text, Text>.new()
  files = [ann(1, "silver"), ann(3, "silver")]
  for file in files { dimension.load(file.effective, file.rows, v => v) }
  if not job.load_late(edit dimension, ann(2, "gold"), files) { panic("refused") }

  april = ann(4, "platinum")
  typed = Date { ..april.effective, year: 2062 }
  dimension.load(typed, april.rows, v => v)
  if not job.redate(edit dimension, typed, april.effective, [april]) { panic("refused") }

  for version in dimension.versions("Ann") {
    Console.print("{version.key.number()} from {version.from}")
  }
}
END

prove_and_expect '0 from 2026-01-01
1 from 2026-02-01
0 from 2026-03-01
2 from 2026-04-01'
