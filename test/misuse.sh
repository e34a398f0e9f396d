#!/bin/sh
# The rules rest on what a caller can't do, so this checks that the compiler refuses each of those.
set -eu

mkdir -p tmp
trap 'rm -f tmp/misuse.stet' EXIT

# Checks a caller's program that ends with this line.
check() {
  cat > tmp/misuse.stet <<END
import profiles { Dimension, Row }
import time { Date }

port Counter {
  peek() readonly -> Int
  bump() -> Int
}

type Tally { count: Int = 0 }

Tally is Counter {
  fn peek(self) -> Int { @count }
  fn bump(edit self) -> Int {
    @count += 1
    @count
  }
}

pub fn misuse(edit dimension: Dimension<Int, Int>, date: Date, rows: [Row<Int, Int>]) {
  with Counter = Tally {} { $1 }
}
END
  stet check tmp/misuse.stet 2>&1
}

refused() {
  if report=$(check "$2") || ! echo "$report" | grep -q "error: $1:"; then
    echo "This should be refused as $1: $2"
    echo "$report"
    exit 1
  fi
}

# A lookup may consult a table. This also shows that the rest of the program is sound.
check 'dimension.load(date, rows, value => value + Counter.peek())'
check '_ = dimension.correct(date, none, rows, value => value + Counter.peek())'

# It can't change anything, least of all the Dimension.
refused effect-not-allowed 'dimension.load(date, rows, value => value + Counter.bump())'
refused effect-not-allowed '_ = dimension.correct(date, none, rows, value => value + Counter.bump())'
refused edit-overlap 'dimension.load(date, rows, value => { dimension.load(date, rows, v => v); value })'

# Only a Dimension's own methods can change a history, and nothing can change what a key means.
refused private-field 'dimension.histories.clear()'
refused immutable 'dimension.versions(1)[0].from = date'
refused not-a-place 'edit bands = dimension.bands_of(dimension.keys()[0]) else return; bands = 1'
