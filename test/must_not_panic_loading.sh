#!/bin/sh
# Proves and runs a program whose loading job is under `must not panic`. That line covers all that
# the job calls, so one reachable panic in the package would stop the program's release.
set -eu
. test/helpers.sh

start_importer user

cat > src/job.stet <<'END'
must not panic

import time { Date }
import warehouse/profiles { Dimension, Row }

pub fn run(edit dimension: Dimension<Text, Text>, date: Date, rows: [Row<Text, Text>]) -> Bool {
  dimension.load(date, rows, v => v) catch _ { return false }
  true
}
END

cat > src/main.stet <<'END'
import time { Date }
import warehouse/profiles { Dimension, Row }
import ./job

fn main() {
  var dimension = Dimension<Text, Text>.new()
  rows = [Row<Text, Text> { customer: "Ann", values: "gold" }]
  Console.print("{job.run(edit dimension, Date { year: 2026, month: 1, day: 1 }, rows)}")
}
END

prove_and_expect true
