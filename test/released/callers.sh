# Released programs whose own saved types call this package, and what they saved.
#
# A folder such as loads-fd05ecd has what `stet accept` wrote in saved/ for the program of that
# name, with the package at that commit.

. test/released/helpers.sh

# Starts one of the programs below, as it was recorded at this commit, with today's package.
start_caller() {
  start_importer "$1-$2"
  "program_$1" > src/main.stet
  cp -R "$package/test/released/$1-$2" saved
  add_package
}

# Checks that the program builds, and that once it has read the first save, it writes the second.
expect_read() {
  stet build
  test "$(tmp/main "$1")" = "$2"
}

# Checks that the build stops, and that its errors ask for just these `:same` words, in any order.
expect_stop() {
  if stet build 2> errors; then exit 1; fi
  test "$(grep old-bytes errors | grep -o '[^ ]*:same' | sort -u)" = "$(printf '%s\n' "$@" | sort)"
}

# A `main` that reads the save that it's given, and prints what it would save next.
resave='
fn main() {
  [save] = Env.args() else panic("give a save")
  Console.print(json.encode(json.decode_saved<Warehouse>("{save}")))
}'

# Its `upgrade` calls `load`.
program_loads() {
  cat <<END
import json { Json }
import time { Date }
import warehouse/profiles { Dimension, Row }

data WarehouseV1 { tiers: List<Row<Text, Text>> }
WarehouseV1 is Json

data Warehouse { dimension: Dimension<Text, Text> }
Warehouse is Json {
  is_saved = true
  version = 2

  fn upgrade(take old: WarehouseV1) -> Warehouse {
    var dimension = Dimension<Text, Text>.new()

    // A released upgrade can't fail or panic, so it has no way to pass a refusal on.
    dimension.load(Date { year: 2026, month: 1, day: 1 }, old.tiers, tier => tier) catch _ {}
    Warehouse { dimension }
  }
}
$resave
END
}

older_save='{"tiers":[{"customer":"Ann","values":"gold"},{"customer":"Bo","values":"silver"}]}'

# Ann has key 0 and Bo has key 1, each in one open version from 1 January 2026.
loaded='{"profiles":[[[[0,0],"gold"],[[1,0],"silver"]],[]],"customers":['\
'{"customer":"Ann","versions":[{"key":[0,0],"from":"2026-01-01"}],"last_loaded":"2026-01-01"},'\
'{"customer":"Bo","versions":[{"key":[1,0],"from":"2026-01-01"}],"last_loaded":"2026-01-01"}]}'

# What that program saved, at each commit, once it had read the older save.
loaded_save='{"stet_version":2,"dimension":'$loaded'}'

# It brings the older save in as README.md advises, so its `upgrade` only calls `Dimension.new`.
program_carries() {
  cat <<END
import json { Json }
import time { Date }
import warehouse/profiles { Dimension, Row }

data WarehouseV1 { tiers: List<Row<Text, Text>> }
WarehouseV1 is Json

data Warehouse { dimension: Dimension<Text, Text>, to_load: List<Row<Text, Text>> }
Warehouse is Json {
  is_saved = true
  version = 2

  fn upgrade(take old: WarehouseV1) -> Warehouse {
    Warehouse { dimension: Dimension.new(), to_load: old.tiers }
  }
}

fn main() {
  [save] = Env.args() else panic("give a save")
  var warehouse = json.decode_saved<Warehouse>("{save}")
  warehouse.dimension.load(Date { year: 2026, month: 1, day: 1 }, warehouse.to_load, tier => tier)
  warehouse.to_load.clear()
  Console.print(json.encode(warehouse))
}
END
}

# What that program saved at fd05ecd, once it had read the older save.
carried_save='{"stet_version":2,"dimension":'$loaded',"to_load":[]}'

# Its `where` calls a KeyChange's `covers`.
program_covers() {
  cat <<END
import json { Json }
import warehouse/profiles { Dimension, KeyChange }

data Warehouse { dimension: Dimension<Text, Text>, changes: List<KeyChange<Text, Text>> }
  where changes.all(change => change.covers(change.from))

Warehouse is Json { is_saved = true }
$resave
END
}

# At f905e27, Ann was loaded as gold for February, corrected to silver from January on, and loaded
# as gold for March. Of the correction's two changes, one has no old key and the other has no end.
corrected='{"profiles":[[[[0,0],"gold"],[[1,0],"silver"]],[]],"customers":['\
'{"customer":"Ann","versions":[{"key":[1,0],"from":"2026-01-01","until":"2026-03-01"},'\
'{"key":[0,0],"from":"2026-03-01"}],"last_loaded":"2026-03-01"}]}'

corrected_save='{"dimension":'$corrected',"changes":['\
'{"customer":"Ann","from":"2026-01-01","until":"2026-02-01","new_key":[1,0]},'\
'{"customer":"Ann","from":"2026-02-01","old_key":[0,0],"new_key":[1,0]}]}'

# Its `where` only makes calls that no release has edited.
program_reads() {
  cat <<END
import json { Json }
import warehouse/profiles { Dimension }

data Warehouse { dimension: Dimension<Text, Text> }
  where dimension.customers().all(customer => is_current(dimension, customer))

Warehouse is Json { is_saved = true }

fn is_current(dimension: Dimension<Text, Text>, customer: Text) -> Bool {
  date = dimension.last_loaded(customer) else return false
  key = dimension.current_key(customer)
  dimension.versions(customer).any(version => version.covers(date) and version.key == key)
}
$resave
END
}

# What that program saved at f905e27, for the same Dimension.
current_save='{"dimension":'$corrected'}'

# Its `upgrade` makes every public call, so its record has the code of them all. It's never run.
program_everything() {
  cat <<END
import json { Json }
import time { Date }
import warehouse/profiles { CorrectionRefusal, Dimension, File, RedatingRefusal, Refusal, Row }

data WarehouseV1 { tiers: List<Row<Text, Text>> }
WarehouseV1 is Json

data Warehouse { dimension: Dimension<Text, Text> }
Warehouse is Json {
  is_saved = true
  version = 2

  fn upgrade(take old: WarehouseV1) -> Warehouse {
    day = Date { year: 2026, month: 1, day: 1 }
    files = [File { effective: day, rows: old.tiers }]

    var dimension = Dimension<Text, Text>.new()
    dimension.load(day, old.tiers, tier => tier) catch _ {}
    _ = dimension.load_late(day, old.tiers, files, tier => tier) catch _ {}
    _ = dimension.redate(day, day, files, tier => tier) catch _ {}
    _ = dimension.clear_unused_profiles()
    changes = dimension.correct(day, none, old.tiers, tier => tier) catch _ { [] }
    _ = changes.all(change => change.covers(day))

    _ = dimension.keys().map(key => dimension.bands_of(key) is none)
    _ = (dimension.customers(), dimension.key_of("gold"), dimension.last_loaded("Ann"))
    _ = (dimension.current_key("Ann"), dimension.key_on("Ann", day), dimension.bands_on("Ann", day))
    _ = dimension.versions("Ann").any(version => version.covers(day))

    _ = (Refusal.conflicting(0).text(), CorrectionRefusal.conflicting(0).text())
    _ = RedatingRefusal.no_file(day).text()
    Warehouse { dimension }
  }
}
$resave
END
}
