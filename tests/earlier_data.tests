// Earlier releases kept a version that was replaced on its first day, and users have their files.

import bytes
import codec
import json
import profiles { Dimension, ProfileKey, Row, Saved, SavedCustomer, Version }
import ../helpers { Warehouse, march }

// Such a release saved these after loading Ann as silver and then gold on 1 January, silver and
// then gold on 1 February, and platinum on 1 March.
const five_versions: Text =
  `{"dimension":{"profiles":[[[[0,0],"silver"],[[1,0],"gold"],[[2,0],"platinum"]],[]],`
    + `"customers":[{"customer":"Ann","versions":[`
    + `{"key":[0,0],"from":"2026-01-01","until":"2026-01-01"},`
    + `{"key":[1,0],"from":"2026-01-01","until":"2026-02-01"},`
    + `{"key":[0,0],"from":"2026-02-01","until":"2026-02-01"},`
    + `{"key":[1,0],"from":"2026-02-01","until":"2026-03-01"},`
    + `{"key":[2,0],"from":"2026-03-01"}],"last_loaded":"2026-03-01"}]}}`

const five_versions_hex: Text =
  "81e80d82fd734d846263626200004673696c7665726262010044676f6c646262020048706c6174696e756d60a103a4"
    + "0e1d4a1a9843416e6e192150a503b815fa9b79a019e64f19e64f62000019e64f190550620100190550190550"
    + "620000190550192150620100192150e0620200"

const two_versions: Text =
  `{"dimension":{"profiles":[[[[0,0],"silver"],[[1,0],"gold"],[[2,0],"platinum"]],[]],`
    + `"customers":[{"customer":"Ann","versions":[`
    + `{"key":[1,0],"from":"2026-01-01","until":"2026-03-01"},`
    + `{"key":[2,0],"from":"2026-03-01"}],"last_loaded":"2026-03-01"}]}}`

fn from_hex(hex: Str) -> Warehouse? {
  bytes.try_decode<Warehouse>(codec.from_hex(hex) else panic("it's hex"))
}

test "versions that cover no day are dropped as they're read, and their neighbours are joined" {
  file = if each(true, false) {
    json.try_decode<Warehouse>(five_versions)
  } else {
    from_hex(five_versions_hex)
  }

  warehouse = file else panic("it reads back")
  expect json.encode(warehouse) == two_versions
  expect json.encode(json.decode<Warehouse>(two_versions)) == two_versions

  again = bytes.try_decode<Warehouse>(bytes.encode(warehouse)) else panic("it reads back")
  expect json.encode(again) == two_versions
}

test "a key that doesn't resolve is refused, even in a version that covers no day" {
  with_key_9 = five_versions.replace(`[{"key":[0,0]`, `[{"key":[9,0]`)
  expect json.try_decode<Warehouse>(with_key_9) is none
  expect from_hex(five_versions_hex.replace("19e64f620000", "19e64f620900")) is none
}

// Key 3 doesn't resolve.
type KeyNumber = Int where 0 <= it <= 3
type Day = Int where 1 <= it <= 4

// Each version ends where the next begins, so the faults are in their keys and dates.
fn versions_of(changes: [(KeyNumber, Day)]) -> List<Version<Text>> {
  List.filled_by(changes.size, at => Version<Text> {
    key: ProfileKey<Text>.from_number(u64(changes[at].0)),
    from: march(changes[at].1),
    until: changes.get(at + 1).map(next => march(next.1)),
  })
}

fn expect_read_as_saved(changes: [(KeyNumber, Day)], last_loaded: Day) {
  profiles = json.decode<Warehouse>(two_versions).dimension.stand_in().profiles
  ann = SavedCustomer<Text, Text> {
    customer: "Ann",
    versions: versions_of(changes),
    last_loaded: march(last_loaded),
  }

  restored = Dimension<Text, Text>.from_stand_in(Saved { profiles, customers: [ann] })
  is_sound = not changes.is_empty()
    and changes.all(((key, day)) => key < 3 and day <= last_loaded)
    and every i in 1..changes.size {
      changes[i - 1].0 != changes[i].0 and changes[i - 1].1 <= changes[i].1
    }

  expect (restored is not none) == is_sound

  dimension = restored else return
  var lasting = List<(KeyNumber, Day)>()
  for at, change in changes {
    if changes.get(at + 1)?.1 != change.1 { lasting.push(change) }
  }

  lasting.dedup_by(change => change.0)
  expect dimension.versions("Ann") == versions_of(lasting)
  expect dimension.last_loaded("Ann") == march(last_loaded) and dimension.keys().size == 3
}

test "any saved versions are checked before some are dropped" (
  changes: List<(KeyNumber, Day)>,
  last_loaded: Day,
) {
  expect_read_as_saved(changes, last_loaded)
}

// Long histories are rarely sound by chance.
test "any history that an earlier release could save is read" (loads: List<(KeyNumber, Day)>) {
  var changes = loads.filter(((key, _)) => key < 3).sorted_by(((_, day)) => day)
  changes.dedup_by(((key, _)) => key)
  expect_read_as_saved(changes, each(3, 4))
}
