#!/bin/sh
# Upgrades programs from older releases, and changes released programs' bands. Stet takes over a
# minute to compare those. Run this from the package's folder.
set -eu
. test/released/callers.sh

start_released df432a0
follow 'Taking a new release of this package'
expect_ann_gold "$old_save"

start_caller covers f905e27
expect_stop src/main.Warehouse:same
follow 'If your saved types call this package' 2
expect_read "$corrected_save" "$corrected_save"

# Releases a program with these bands, and then edits their declaration.
change_bands() {
  start "$1" Bands "$2" "$3"
  save=$(stet run src/main.stet)
  stet accept
  sed -i "$4" src/main.stet
  follow 'Changing your bands'
  expect_ann_gold "$save"
}

change_bands last_case :gold 'type Bands = silver | gold' 's/silver | gold/& | platinum/'
change_bands first_case :gold 'type Bands = silver | gold' 's/silver | gold/bronze | &/'
change_bands field 'Bands { tier: "gold" }' 'data Bands { tier: Text }' \
  's/tier: Text/&, age: Int = 0/'
