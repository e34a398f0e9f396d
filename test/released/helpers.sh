# For scripts that take a released program through README.md's steps, and have it read its old save.
#
# The folders here have what `stet accept` wrote in saved/ for the program below, with the package
# at the commit that each is named for. At 6fbf109 it wrote just what it did at 0bc5517.

. test/helpers.sh

# Starts a program in a folder of this name. It's given the type of its bands, Ann's bands, and any
# declaration that they need.
start() {
  start_importer "$1"
  cat > src/main.stet <<END
import bytes { Bytes }
import codec
import time { Date }
import warehouse/profiles { Dimension, Row }

$4
data Warehouse is Bytes { dimension: Dimension<Text, $2> }

// This prints a save in hex. If it's given one, it prints Ann's key and whether she's gold.
fn main() {
  gold: $2 = $3
  if Env.args() is [hex] {
    file = codec.from_hex(hex) else panic("it's hex")
    warehouse = bytes.try_decode<Warehouse>(file) else panic("the save was refused")
    key = warehouse.dimension.current_key("Ann") else panic("Ann is missing")
    Console.print("{key.number()} {warehouse.dimension.bands_of(key) == gold}")
    return
  }

  var dimension = Dimension<Text, $2>.new()
  rows = [Row<Text, $2> { customer: "Ann", values: gold }]
  dimension.load(Date { year: 2026, month: 1, day: 1 }, rows, v => v)
  Console.print(codec.hex(bytes.encode(Warehouse { dimension })))
}
END
  add_package
}

# Runs any `stet accept` that README.md gives under this heading. To run just one, give its place
# among those, counted from 1.
follow() {
  sed -n "/^### $1\$/,/^#/p" "$package/README.md" | sed -n '/^stet accept /p' |
    sed -n "${2:-}p" | sh -e
}

expect_ann_gold() {
  test "$(stet run src/main.stet -- "$1")" = "0 true"
}

# Each of those releases saved these bytes.
old_save=81e80d82fd734d8462616262000044676f6c6460a103a40e1d4a1a9843416e6e19e64fa103b815fa9b79a019e64fe0620000

start_released() {
  start "$1" Text '"gold"' ''
  cp -R "$package/test/released/$1" saved
}
