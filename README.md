# profiles

This Stet package keeps the history of customer attributes that change too often to version the customer row, such as age, income and loyalty tier.

You give it dated files of raw values, and a lookup that turns those into bands, such as "low income". It keeps two tables, in a value called a Dimension:
- The **profiles** give each combination of bands one key. Customers with the same bands share that key, and it never comes to mean other bands.
- The **versions** say which profile each customer had, and when. A customer gets a new version only when one of their bands changes, and their versions never overlap or leave a gap.

## Loading your files
Create a program and add the package, where DIR is this folder:

```sh
stet new warehouse tool empty
cd warehouse
stet add DIR warehouse/profiles
```

Put this in src/main.stet. Each run reads the last run's save, loads one file, saves again and lists both tables.

```stet
import csv
import io
import json { Json }
import time { Date }
import warehouse/profiles { Dimension, Row }

data Line { customer: Text, age: Int, income: Int, tier: Text }
Line is csv.Csv

data Bands { decade: Int, income: Text, tier: Text }

data Warehouse { dimension: Dimension<Text, Bands> }
Warehouse is Json { is_saved = true }

// This is the lookup, which turns raw values into bands.
fn band(line: Line) -> Bands {
  income = if line.income < 50_000 { "low" } else { "high" }
  Bands { decade: line.age / 10, income, tier: line.tier }
}

// Only the first run has no save.
fn read_save() -> Warehouse {
  saved = io.read("warehouse.json") catch io.Error { reason: :missing, .. } {
    return Warehouse { dimension: Dimension.new() }
  }

  json.decode_saved<Warehouse>(saved)
}

fn print_tables(dimension: Dimension<Text, Bands>) {
  for key in dimension.keys() {
    bands = dimension.bands_of(key) else panic("a listed key has bands")
    Console.print("profile {key.number()}: {bands.decade}0s, {bands.income} income, {bands.tier}")
  }

  for customer in dimension.customers() {
    for version in dimension.versions(customer) {
      end = if version.until is some(until) { "until {until}" } else { "on" }
      Console.print("{customer} has profile {version.key.number()} from {version.from} {end}")
    }
  }
}

fn main() -> u8 {
  [date, path] = Env.args() else return io.report(2, "Give a date and a file.")
  effective = Date.parse(date) else return io.report(2, "Write the date as 2026-01-31.")
  lines = csv.decode<Line>(io.read_text("{path}"), ',')

  var warehouse = read_save()
  rows = lines.map(line => Row { customer: line.customer, values: line })
  warehouse.dimension.load(effective, rows, band)
  io.save("warehouse.json", json.encode(warehouse))
  print_tables(warehouse.dimension)
  0
}
```

Allow the program to use its files, and then run it for January and for February:

```sh
stet needs --fix

cat > january.csv <<END
customer,age,income,tier
Ann,34,41000,silver
Bo,38,28000,silver
END

cat > february.csv <<END
customer,age,income,tier
Ann,34,47000,silver
Bo,38,28000,gold
END

stet run -- 2026-01-01 january.csv
stet run -- 2026-02-01 february.csv
```

The second run prints this. Ann's raise stayed within her band, so only Bo has a new version.

```text
profile 0: 30s, low income, silver
profile 1: 30s, low income, gold
Ann has profile 0 from 2026-01-01 on
Bo has profile 0 from 2026-01-01 until 2026-02-01
Bo has profile 1 from 2026-02-01 on
```

The types of the customer's id, the raw values and the bands are yours. `band` is a `readonly fn`, so it may consult tables, and may fail, but can't change anything. demo/main.stet has a lookup that does both.

To look things up, a Dimension has these methods:

| Method | What it returns |
|-|-|
| `keys()`, `customers()` | The keys of the profiles, and the customers, both in the order they first came |
| `bands_of(key)`, `key_of(bands)` | A profile's bands or its key, or none if it isn't listed |
| `versions(customer)` | Their versions, oldest first. Each has a `key`, and `covers` the days from `from` up to but not including `until`, which is none for the current one |
| `current_key(customer)`, `key_on(customer, date)`, `bands_on(customer, date)` | What they have now, or had on a date |
| `last_loaded(customer)` | The latest date that they were loaded with, unless a call below has moved it |

`load(effective, rows, band)` links each row's customer to the profile of its bands, from that date on. It's all or nothing, and fails with your lookup's own failure, or with a `Refusal` that gives the row's position, counted from 0:
- `:conflicting(row)` means that the file lists a customer twice, in different bands.
- `:late(row, last_loaded)` means that the customer's `last_loaded` is a later date, and the row would change their history. A late row that agrees with it is accepted, and changes nothing.

If two loads on one date give a customer different bands, the later one wins, and the earlier leaves no version. So **running a load again can undo another load of the same date,** or a correction with no end that began on it.

The package reads and writes no files itself. A key belongs to the Dimension that gave it out, and keeps its meaning only if you always read your latest save. Saved data that breaks the package's rules is refused, but there's no checksum, so damage that keeps them isn't noticed.

Everything is held in memory, and a file of a million rows takes about a second. With tens of thousands of profiles, use `stet build`, since `stet run` gets slower with each one.

## When something has gone wrong
| What happened | What to use |
|-|-|
| Some customers had the wrong bands for a period | [`correct`](#correcting-a-period) |
| A file came after later ones, or one that's in had wrong values | [`load_late`](#putting-in-a-late-file) |
| A file was loaded under the wrong date | [`redate`](#undoing-a-mistyped-date) |
| A file should never have been loaded | [An earlier save's customers](#undoing-a-load) |
| A mistake has left profiles that nobody uses | [`clear_unused_profiles`](#clearing-out-unused-profiles) |

Each call is all or nothing, as a load is. If you make two and the second fails, the first one's changes stay. `load_late` and `redate` need your files, so keep each one as a `File`, with its `effective` date and its `rows`.

The first three report a `KeyChange` for each stretch of days whose key changed, so that you can update your own rows that carry those keys. It has a `customer`, a `from`, an `until` (none if it's open), an `old_key` (none if they had no version then), a `new_key` and `covers(date)`. A stretch is as long as it can be with one old key. They come in the order that customers first appear in the rows, and then by date.

### Correcting a period
`correct(from, until, rows, band)` gives each customer the bands of their row on every day from `from` up to but not including `until`, whatever was loaded for those days. The period may begin before their first version.
- With an end, their `last_loaded` becomes the later of that end and the date they had, even if no day changed. **An end of 9999-12-31 doesn't mean "forever".** It becomes their `last_loaded`, so any load that changes their bands is refused as late. To mean forever, or to mend that mistake, correct them with an `until` of `none`.
- With no end, their `last_loaded` becomes the first day, even if that's earlier, and a new customer is added. **A correction with no end discards what was loaded for its customers' later days,** and their corrections too.

It fails with your lookup's own failure, or with a `CorrectionRefusal`. That's `:empty_period(from, until)` if the end isn't after the first day, `:conflicting(row)` as in a load, or `:nothing_follows(row, until)` if the customer has no version on the end's date.

### Putting in a late file
When February's file comes after March's and April's, give it to `load_late` along with those:

```
files = [File { effective: mar_1, rows: march }, File { effective: apr_1, rows: april }]
report = dimension.load_late(feb_1, february, files, band)
```

Each row holds from the file's date until the first later file that lists its customer, or for good if none does. **It overrules any correction within those days,** and any load of its own date. If nobody has been corrected, everyone ends up as if the file had come on time.

`files` needs every later file that's in, including late ones, and none that's still to go in. **If you leave one out, the late rows overrule it.** Their order doesn't matter, and those of the same date or earlier are ignored.

It's a correction in which each customer has their own end, so it moves `last_loaded` and fails in the same way. `:nothing_follows` then means that one of the files you gave isn't in.

### Undoing a mistyped date
If February's file was loaded as 2062, give `redate` the date that was typed, the right one, and your files under their right dates:

```
files = [File { effective: feb_1, rows: february }, File { effective: mar_1, rows: march }]
report = dimension.redate(Date { year: 2062, month: 2, day: 1 }, feb_1, files, band)
```

The typed date may be too late or too early. `files` needs every file from the earlier of the two dates on, including the mistyped one and any that it kept out. Put those that share a date in the order they came. Older ones are ignored. If nobody has been corrected, everyone ends up as if the date had been right. If several dates were wrong, undo each, in any order.

**This discards corrections,** so make them again afterwards:
- A customer in any of those files loses every correction of the days from the first one that lists them.
- If the typed date was too early, a customer in a file of the right date also loses those from the typed date on. Until their first file, they keep the bands that they had on the day before the typed date, even if a correction gave those.

Every row is banded again. So if your thresholds have changed since, band each file as it was banded then, and pass the bands as its values.

The report's `changes` has the `KeyChange`s. Its `starts_later` lists the customers who were new on a date that was too early, and so lose the days before their first file.

It fails with your lookup's own failure, or with a `RedatingRefusal`. That's `:no_file(right)` if none of the files has the right date, or `:conflicting(file, row)`.

### Undoing a load
No call removes a customer. To be rid of a load, along with every load since, **don't just put an earlier save back.** It doesn't know the keys given out since, and would give their numbers to other bands. Take its customers, and keep the latest profiles, using this package's `Saved`:

```
mixed = Saved { profiles: latest.stand_in().profiles, customers: earlier.stand_in().customers }
undone = Dimension<Text, Bands>.from_stand_in(mixed) else panic("every key is remembered")
```

Any cleared profiles that the earlier customers use are listed again.

### Clearing out unused profiles
A profile stays until you call `clear_unused_profiles()`, which can't fail. It takes out those that no version uses, past or current, and returns the `key` and `bands` of each, in the order that they were listed:

```
report = dimension.load_late(feb_1, february_in_dollars, files, band)
for profile in dimension.clear_unused_profiles() {
  Console.print("delete from profiles where key = {profile.key.number()};")
}
```

If rows of your own carry keys, update them from `report` first, since a clearing only looks at versions.

The other profiles keep their keys and their order. **If later rows bring a cleared profile's bands, it's listed again with its old key,** in its old place. So to find the profiles that your export lacks, go through all of `keys()`, and not just those above its highest key.

For that, a Dimension remembers cleared bands, so a clearing doesn't make it or its save smaller. Export from `keys()`, and not from `Saved`.

## What's proved, and what's only tested
These rules are proved, and proved.stet states each one exactly:
- Two versions share a key exactly when they have the same bands, and no call gives a key to other bands.
- A customer's versions never overlap or leave a gap. Each covers a day, and has other bands than the one before.
- A load, a correction or a late file gives its customers their rows' bands as described above, and leaves earlier days and other customers alone. The last two report exactly the days whose key changed.
- Undoing a date leaves alone the days before both dates, and the customers who aren't in its files.
- Those four calls fail exactly when a lookup fails or one of their refusals applies, and then change nothing.
- A clearing takes out exactly the unused profiles, and changes no customer.
- A Dimension reads back the same from its `Saved` record, and such a record is refused exactly when it breaks the rules.
- No call panics by itself, so code under `must not panic` can use them.

The proofs are for text ids, a record of three bands, and any lookup that always gives the same values the same answer. They don't rule out a panic in your lookup, or running out of memory.

These are only tested, many of them against a plain model:
- Late files and undone dates leave the bands and the `last_loaded` that timely, rightly dated files would have. What undoing a date discards and reports is only tested too.
- A refusal gives the right row and reason, and customers are listed and reported in the right order.
- JSON and bytes carry a save unchanged, saves from earlier releases still read, and undoing a load works.
- Other types of ids and bands work, and so do a million customers.
- The first example runs as shown, and the commands shown below get a released program building and reading its old saves. One that only carries its rows over needs no command. slow/upgrading.sh, which is run by hand, tries the command for changing your bands.

## Once your program is released
After `stet accept` has recorded your saved types, each build checks that it can still read what they saved. Stet can't prove that of the code that reads a Dimension, so some safe changes stop the build with `old-bytes` errors, which can take minutes to appear. Each needs one command, which converts no data. **Don't use the `:lost` word that the errors offer,** which gives your old data up.

The commands below are for a record named `Warehouse` in src/main.stet, with this package added as warehouse/profiles. The errors give the words for your own names. Put each `:same` word that they ask for in one command, and no others. Then commit saved/.

Nothing checks what you vouch for, so make no other change to your saved types in the same step, and try the new build on a copy of your data.

### Taking a new release of this package
If you recorded your types with the package at fd05ecd or later, there's no step, unless [your saved types call this package](#if-your-saved-types-call-this-package). If it was at 0bc5517 or earlier, before profiles could be cleared, add the new package and run:

```
stet accept src/main.stet from_deps/warehouse_profiles/profiles.Dimension:same src/main.Warehouse:same
```

If the Dimension is in a record inside `Warehouse`, that record needs a word too. If an `upgrade` of yours calls `load`, put `saved:same` in place of the second word.

With the first word, you vouch that the package's new code reads every Dimension that its old code saved, with the same keys, and the same bands for each customer on each day. With the second, you vouch that every `Warehouse` that you saved keeps today's rules, both the package's and any of your own. The package's part is tested on saves from earlier releases. You can go back to your earlier release until you save a Dimension that has a cleared profile, which it can't read.

### If your saved types call this package
If a `where` or an `upgrade` of your own makes any call of this package but `Dimension.new()`, Stet has recorded that call's code too. A release that edits it may then stop your build, even if its answers are the same. **024b1a6 is such a release, for `load`, `correct`, `load_late`, `redate` and a `KeyChange`'s `covers`.**

The error may seem to be about something else, such as `js.Values` being a port, and may never mention this package. Use the `:same` word that it asks for, which vouches that your old data is read as it was. For an `upgrade` that calls `load`, run this, and don't count on going back to your earlier release:

```
stet accept src/main.stet saved:same
```

For a `where` on `Warehouse` that calls a `KeyChange`'s `covers`, run:

```
stet accept src/main.stet src/main.Warehouse:same
```

To avoid the step when you bring older data in, have the `upgrade` only carry the rows over, in a field beside a `Dimension.new()`. Load them as soon as the save has been read, and empty that field, so that the next run doesn't load them again.

### Changing your bands
Saved data still reads after you add a case to a band, or a field with a default to the bands. Then run:

```
stet accept src/main.stet from_deps/warehouse_profiles/profiles.Dimension:same
```

You vouch that each saved profile is read as the bands that it was, and that no two become the same. That's so for these two changes, and every key keeps its meaning. **It may not be so if you remove or rename a field or a case.** If two profiles become the same, even cleared ones, the whole save is refused, and a renamed field may be read from JSON as its default. Your earlier release may not read what the new one saves.
