# profiles

This Stet package keeps the history of customer attributes that change too often to version the customer row, such as age, income and loyalty tier.

You give it dated files of raw values, and a lookup that turns those into bands, such as "low income". It keeps two tables, in a value called a Dimension:
- The **profiles** give each combination of bands one key. Customers with the same bands share that key, and it never comes to mean other bands.
- The **versions** say which profile each customer had, and when. A customer gets a new version only when one of their bands changes, and their versions never overlap or leave a gap.

## Loading your files
Create a program and add the package, where DIR is this folder:

```sh
stet new warehouse tool empty
cd warehouse
stet add DIR warehouse/profiles
```

Put this in src/main.stet. Each run reads the last run's save, loads one file, saves again and lists both tables.

```stet
import csv
import io
import json { Json }
import time { Date }
import warehouse/profiles { Dimension, Row }

data Line { customer: Text, age: Int, income: Int, tier: Text }
Line is csv.Csv

data Bands { decade: Int, income: Text, tier: Text }

data Warehouse { dimension: Dimension<Text, Bands> }
Warehouse is Json { is_saved = true }

// This is the lookup, which turns raw values into bands.
fn band(line: Line) -> Bands {
  income = if line.income < 50_000 { "low" } else { "high" }
  Bands { decade: line.age / 10, income, tier: line.tier }
}

// Only the first run has no save.
fn read_save() -> Warehouse {
  saved = io.read("warehouse.json") catch io.Error { reason: :missing, .. } {
    return Warehouse { dimension: Dimension.new() }
  }

  json.decode_saved<Warehouse>(saved)
}

fn print_tables(dimension: Dimension<Text, Bands>) {
  for key in dimension.keys() {
    bands = dimension.bands_of(key) else panic("a listed key has bands")
    Console.print("profile {key.number()}: {bands.decade}0s, {bands.income} income, {bands.tier}")
  }

  for customer in dimension.customers() {
    for version in dimension.versions(customer) {
      end = if version.until is some(until) { "until {until}" } else { "on" }
      Console.print("{customer} has profile {version.key.number()} from {version.from} {end}")
    }
  }
}

fn main() -> u8 {
  [date, path] = Env.args() else return io.report(2, "Give a date and a file.")
  effective = Date.parse(date) else return io.report(2, "Write the date as 2026-01-31.")
  lines = csv.decode<Line>(io.read_text("{path}"), ',')

  var warehouse = read_save()
  rows = lines.map(line => Row { customer: line.customer, values: line })
  warehouse.dimension.load(effective, rows, band)
  io.save("warehouse.json", json.encode(warehouse))
  print_tables(warehouse.dimension)
  0
}
```

Allow the program to use its files, and then run it for January and for February:

```sh
stet needs --fix

cat > january.csv <<END
customer,age,income,tier
Ann,34,41000,silver
Bo,38,28000,silver
END

cat > february.csv <<END
customer,age,income,tier
Ann,34,47000,silver
Bo,38,28000,gold
END

stet run -- 2026-01-01 january.csv
stet run -- 2026-02-01 february.csv
```

The second run prints this. Ann's raise stayed within her band, so only Bo has a new version.

```text
profile 0: 30s, low income, silver
profile 1: 30s, low income, gold
Ann has profile 0 from 2026-01-01 on
Bo has profile 0 from 2026-01-01 until 2026-02-01
Bo has profile 1 from 2026-02-01 on
```

The types of the customer's id, the raw values and the bands are yours. `band` is a `readonly fn`, so it may consult tables, and may fail, but can't change anything. demo/main.stet has a lookup that does both.

| A Dimension's method | What it does |
|-|-|
| `load(effective, rows, band)` | Bands each row, and links its customer to that profile from that date on |
| `correct(from, until, rows, band)` | Bands each row, gives its customer that profile throughout a period, and reports the days whose key changed |
| `load_late(effective, rows, files, band)` | Puts in a file after later ones, and reports the days whose key changed |
| `redate(typed, right, files, band)` | Undoes a mistyped date, by putting your files in again, and reports what changed |
| `clear_unused_profiles()` | Clears out the profiles that no version uses, and returns them |
| `versions(customer)` | Lists their versions, oldest first. Each has a `key`, and covers the days from `from` up to but not including `until`, which is none for the current one. Its `covers(date)` tests a day |
| `current_key(customer)` | Returns the key of their current version |
| `key_on(customer, date)`, `bands_on(customer, date)` | Return what they had on a date |
| `last_loaded(customer)` | Returns the latest date that they've been loaded with, unless a correction has moved it |
| `bands_of(key)`, `key_of(bands)` | Look up a profile, either way. A cleared one gives none |
| `keys()`, `customers()` | List the profiles that aren't cleared, and the customers |

A load is all or nothing. It fails with your lookup's own failure, or with a `Refusal` that gives the row's position:
- `:conflicting(row)`: the load lists a customer twice, in different bands.
- `:late(row, last_loaded)`: the customer's `last_loaded` is a later date, and this row would change their history, which takes `load_late` or a correction. A late row that agrees with it is accepted, and changes nothing.

If two loads on one date give a customer different bands, the later one wins. Its bands take the place of a version that began on that date. If they're the bands of the version before, that one is open again. The replaced version goes, so a customer and a start date identify a version, but its profile stays until you clear it. **Running a load again can undo another load of the same date,** since it's then the later one. The same goes for a correction with no end that began on that date.

A key belongs to the Dimension that gave it out. To keep keys from one run to the next, put the Dimension in a record that you save, such as `data Warehouse is Json { dimension: Dimension<Text, Bands> }`. The package itself reads and writes no files.

Earlier releases of this package kept a replaced version on record, covering no day. Their saved data still reads. Those versions are dropped as it's read, and neighbours that are left with the same key are joined.

Saved data still reads after you add a case to a band, or a field with a default to the bands, though a released program then needs the step below. If you remove a field and two profiles become the same, even cleared ones, all of it is refused.

## Once your program is released
After `stet accept` has recorded your saved types, each build checks that it can still read what they saved. Stet can't prove that of the code that reads a Dimension, so two safe changes stop the build with `old-bytes` errors, which can take minutes to appear. Each needs one command, which converts no data. **Don't use the `:lost` word that the errors offer,** which gives your old data up.

The commands below are for a record named `Warehouse` in src/main.stet, with this package added as warehouse/profiles. The errors give the words for your own names. Put each `:same` word that they ask for in one command, and no others. Then commit saved/.

Nothing checks what you vouch for, so make no other change to your saved types in the same step, and try the new build on a copy of your data.

### Taking a new release of this package
If you recorded your types with the package at fd05ecd or later, there's no step. If it was at 0bc5517 or earlier, before profiles could be cleared, add the new package and run:

```
stet accept src/main.stet from_deps/warehouse_profiles/profiles.Dimension:same src/main.Warehouse:same
```

If the Dimension is in a record inside `Warehouse`, that record needs a word too.

With the first word, you vouch that the package's new code reads every Dimension that its old code saved, with the same keys, and the same bands for each customer on each day. With the second, you vouch that every `Warehouse` that you saved keeps today's rules, both the package's and any of your own. The package's part is tested on saves from earlier releases. You can go back to your earlier release until you save a Dimension that has a cleared profile.

### If your saved types call this package
If a `where` or an `upgrade` of your own calls one of this package's functions, such as `load`, Stet has recorded that function too. Any release that edits it then stops your build, even if its answers are the same. Run the `stet accept` command that the error gives with a `:same` word, which vouches that your old data is read as it was. If that word is `saved:same`, don't count on going back to your earlier release.

### Changing your bands
After you add a case to a band, or a field with a default to the bands, run:

```
stet accept src/main.stet from_deps/warehouse_profiles/profiles.Dimension:same
```

You vouch that each saved profile is read as the bands that it was, and that no two become the same. That's so for these two changes, and every key keeps its meaning. It may not be so if you remove or rename a field or a case. Your earlier release may not read what the new one saves.

## Correcting the past
`correct(from, until, rows, band)` takes rows and a lookup as a load does. Its period runs from `from` up to but not including `until`, or forever if that's `none`. Each customer in it gets the bands of their row on every day of the period, whatever was loaded for those days. The period may begin before their first version.
- With an end, their `last_loaded` becomes the later of that end and the date they had, even if no day changed.
- With no end, it becomes the first day, even if that's earlier, and a customer who has never been loaded is added. **A correction with no end discards what was loaded for its customers' later days,** and their corrections too. A late file and a mistyped date have their own calls, below.

It returns a `KeyChange` for each stretch of days whose key changed, so that you can update the rows that carry those keys. Each has a `customer`, a `from`, an `until` (none if it's open), an `old_key` (none if they had no version then), a `new_key` and `covers(date)`. A stretch is as long as it can be with one old key. They come in the order that customers first appear in the rows, and then by date.

A correction is all or nothing. It fails with your lookup's own failure, or else with a `CorrectionRefusal`, for the period or for the first row at fault:
- `:empty_period(from, until)`: the end isn't after the first day.
- `:conflicting(row)`: an earlier row puts that customer in other bands.
- `:nothing_follows(row, until)`: that customer has no version on the end's date.

### Putting in a late file
Keep the files that you've loaded, each as a `File` with its `effective` date and its `rows`. When February's comes after March's and April's, give it to `load_late`, along with those:

```
files = [File { effective: mar_1, rows: march }, File { effective: apr_1, rows: april }]
report = dimension.load_late(feb_1, february, files, band)
```

Each row holds from the file's date until the first later file that lists its customer, or for good if none does. **It overrules any correction within those days,** and any load of its own date. Other days and other customers stay as they are, and a new customer is added. If nobody's been corrected, everyone ends up with the bands and the `last_loaded` that they'd have if the file had come on time.

`files` needs every later file that's in, including late ones, and none that's still to go in. **If you leave one out, the late rows overrule it.** Their order doesn't matter, and those of the same date or earlier are ignored, so you needn't pick out the later ones. Only their dates and customers are read.

It's one correction in which each customer has their own end, so it's all or nothing, and reports and moves `last_loaded` in the same way. It fails with your lookup's own failure, with `:conflicting(row)`, or with `:nothing_follows(row, until)` if a row would end at a file that can't be in, since its customer has no version on that date.

### Undoing a mistyped date
If February's file was loaded as 2062, give `redate` the date that was typed, the right one, and your files under their right dates:

```
files = [
  File { effective: feb_1, rows: february },
  File { effective: mar_1, rows: march },
  File { effective: apr_1, rows: april },
]
report = dimension.redate(Date { year: 2062, month: 2, day: 1 }, feb_1, files, band)
```

The typed date may be too late or too early. `files` needs every file from the earlier of the two dates on: the mistyped one, those that were accepted, and those that the wrong date kept out. Put those that share a date in the order they came. Older ones are ignored, so you can pass all that you have. They're put in again in date order. If nobody's been corrected, everyone ends up with the bands and the `last_loaded` that they'd have if the date had been right. If several dates were wrong, undo each, in any order, with every file under its right date.

**This discards corrections,** so make them again afterwards:
- A customer in any of those files loses every correction of the days from the first one that lists them.
- If the typed date was too early, a customer in a file of the right date also loses those from the typed date on. Until their first file, they keep the bands that they had on the day before the typed date, even if a correction gave those.

Earlier days and other customers stay as they are. Every row is banded again, so if your thresholds have changed since, band each file as it was banded then, and pass the bands as its values.

The report's `changes` has a `KeyChange` for each stretch of days that has another key now, by customer and then by date. If a customer was new on a date that was too early, they lose the days before their first file. Those days have no new key, so the report lists the customer in `starts_later`.

It's all or nothing. It fails with your lookup's own failure, or else with a `RedatingRefusal`:
- `:no_file(right)`: none of the files has the right date.
- `:conflicting(file, row)`: an earlier row of that file puts that customer in other bands.

### Undoing a load
None of these calls removes a customer. To be rid of a load altogether, along with every load since, don't just put an earlier copy back. That copy doesn't know the keys given out since, and would give their numbers to other bands. Take its customers, and keep the latest profiles. `Saved` comes from this package too.

```
mixed = Saved { profiles: latest.stand_in().profiles, customers: earlier.stand_in().customers }
undone = Dimension<Text, Bands>.from_stand_in(mixed) else panic("every key is remembered")
```

This works after a clearing too. The cleared profiles that the earlier customers use are listed again, and the others stay cleared.

## Clearing out unused profiles
A load or a correction can leave a profile that no version uses, as when a file gave incomes in cents and you've corrected it. Such a profile stays until you call `clear_unused_profiles()`, which can't fail. A version that has ended counts as much as a current one.

It returns a `Profile` for each one that it cleared, with its `key` and its `bands`, in the order that they were listed:

```
report = dimension.load_late(feb_1, february_in_dollars, files, band)
for profile in dimension.clear_unused_profiles() {
  Console.print("delete from profiles where key = {profile.key.number()};")
}
```

If rows of your own carry keys, update them from `report` first, since a clearing only looks at versions.

The other profiles keep their keys and their order, so the numbers that are listed may have gaps. A cleared key is never given to other bands. **If a later load or correction brings a cleared profile's bands, it's listed again with its old key,** in its old place. So to find the profiles that your export lacks, go through all of `keys()`, and not just those above its highest key.

For that, a Dimension remembers the bands of cleared profiles, so a clearing doesn't make it or its saved data smaller. Export from `keys()`, and not from `Saved`. Earlier releases of this package can't read data that has a cleared profile.

## What's proved
Keys and versions:
- Two versions have the same key exactly when they have the same bands, and `bands_of` finds the bands of every version's key.
- A customer's versions never overlap, and every day from their first date on is in one of them. That's the only one whose `covers` is true, and `key_on` gives its key.
- Each version has other bands than the one before, and covers at least one day, so no two of a customer's versions start on the same date.
- A customer's versions, with their dates and bands, depend only on the bands that they had on each day. A load or a correction that was replaced leaves no version behind, though it may have used up a key number.
- Keys are numbered from 0 as they're given out. `keys()` lists each one that isn't cleared, once, in that order. `customers()` lists everyone who has a version, once.

Loads:
- No load clears a profile or changes what a key means.
- A load adds a profile for each new combination of bands in its rows, in their order, and no other. A cleared profile comes back, with its old key, exactly when a row has its bands.
- Values that land in a customer's current bands add no version. A change adds one, and closes the previous one on the same date. If the current version began on that date, the change replaces it, or opens the one before again, as described above.
- After a load, each customer in it has the bands of their row on its date, and `last_loaded` is the later of that date and the one they had. Other customers and earlier dates are as they were.
- A load fails exactly when a lookup fails, or a row is conflicting or late as described above, and then changes nothing.

Corrections:
- After a correction, each customer in it has the bands of their row on every day of the period, and `last_loaded` is as described above. Other days and other customers are as they were.
- No correction clears a profile or changes what a key means. It adds profiles, and brings cleared ones back, as a load does.
- The report covers exactly the days whose key changed, each once, with the right old and new keys. A customer's entries are in date order, none is empty, and where one ends on the date that the next begins, their old keys differ.
- A correction fails exactly when a lookup fails or one of the three refusals applies, and then changes nothing.

Late files:
- Each row holds from the file's date until the first later file that you pass and that lists its customer, or for good. Other days and other customers are as they were, and so is what each key means.
- The report covers exactly the days whose key changed, with the right old and new keys.
- A late file fails exactly when a lookup fails or one of its two refusals applies, and then changes nothing.

Mistyped dates:
- Undoing one fails exactly when a lookup fails or one of its two refusals applies, and then changes nothing. So no file is refused for being late.
- Days before both dates, customers who aren't in the files from then on, and what each key means are as they were. What the other days become is only tested.

Clearings:
- A clearing returns exactly the listed profiles that no version uses, each once, with their bands, in the order that they were listed. If there are none, it changes nothing.
- Those are no longer listed, and can't be looked up either way. The rest keep their keys and their order.
- Every customer keeps their versions, their bands on every day and their `last_loaded`. So a load or a correction accepts the same rows as before it.
- A cleared key is never given to other bands, even after a restart.

Saving:
- Every Dimension that's saved is accepted again, with the same keys, bands, cleared profiles, customers, versions and dates.
- Saved data is refused for these faults, and no others:
  - Two profiles have the same bands, or the keys don't count up from 0 to the last one that it records as given out. Cleared profiles count too.
  - A customer is there twice, has no version, or has a `last_loaded` before their last change.
  - A customer's versions leave a gap, overlap or are out of order, or the last one is closed.
  - A version has the same key as the one before, or a key that was never given out.
- What's accepted keeps its keys, its customers, each customer's key on every day, and each `last_loaded`. A cleared profile stays cleared unless a version uses it. A customer's versions are read back as they stand, unless one of them covers no day, as in data from earlier releases.

None of the package's calls panics by itself, so code under `must not panic` can call `load`, `correct`, `load_late`, `redate` and `clear_unused_profiles`.

proved.stet states these. The proofs stop here:
- They're for text ids, a record of three bands, and any lookup that always gives the same values the same answer.
- All or nothing holds for one call. If you make two, and the second fails, the first one's changes stay.
- They cover the calls that return. They don't rule out a panic in your lookup, or running out of memory.
- Those on saving reach as far as the `Saved` record that's handed to a format, and not to its JSON or bytes.
- A key keeps its meaning across a restart only if you read your latest save, with the same type of bands. An earlier save gives out the later keys' numbers again, and a renamed field with a default may be read from JSON as that default.

## What's checked at run time
- Saved data is checked against the rules above as it's read. There's no checksum, so an edit or a damaged byte that keeps those rules, such as one that changes a profile's bands, can't be noticed.

## What's only tested
- That the steps for a released program get it building, and that it then reads its old save. slow/upgrading.sh, which is run by hand, tries the one for changing your bands.
- That JSON and bytes carry a saved Dimension unchanged, and that files that earlier releases saved still read.
- That late files and undone dates leave the bands and the `last_loaded` that timely, rightly dated files would have, and what undoing a date discards and reports.
- The way to undo a load, and reading saved data after the type of the bands has changed.
- Which failure and row a failed load or correction reports, the order of the customers in `customers()` and in a report, and that a load bands each row once.
- Other types of ids and bands. A plain model is compared with the package on generated loads, corrections, late files, undone dates and clearings, with any dates, lookups that change or fail, and restarts between them.
- That the compiler refuses a lookup that changes state, and that the first example and jobs that load, correct, mend and clear under `must not panic` each prove and run in a program of their own.
- Size: a million customers and up to 1.1 million profiles, loaded three times, saved and read back. A correction of a million rows takes about a second, and so do a million corrections of one row among a million customers. So does a late file of a million rows, and undoing a date takes about that for each million rows in its files. Clearing a million profiles among a million customers takes less than a second. Everything is held in memory. With tens of thousands of profiles, use `stet build`, since a development build takes longer for each one that it adds. Once a profile is cleared, that goes for saving and reading too.
