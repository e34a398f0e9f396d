// The package's rules, in terms of what its users can read. This file is only here for its proofs.
//
// Its sections are on loads, corrections, late files, mistyped dates, clearings, keys, versions and
// saving. A `pub fn` makes a real call, and its claims say what that does. A `pub proof fn` says
// what's true of every Dimension. What isn't `pub` only helps to state or prove those.
//
// `load`, `correct`, `load_late` and `restore` each have two or three functions that make the same
// call, with different claims. That keeps each proof small, since the prover's search grows with a
// function's claims. In one function, those on `correct` take several times as long, and those on
// `restore` aren't proved. So if a new claim is slow to prove, give it a function of its own.

// This covers the modules that it imports, so no call of the package can panic by itself.
must not panic

import idmap { IdMap }
import time { Date }
import ./profile_table { next_number }
import ./profiles {
  Dimension, File, KeyChange, Profile, ProfileKey, Row, Saved, SavedCustomer, keys_that_resolve,
  next_dates, reading_undoes_saving, with_profiles,
}

pub data Values { age: Int, income: Int, tier: Text }
pub data Bands { age: Int, income: Int, tier: Text }
pub data NoBand {}

// ---- Loads ----

// The lookup is any table at all, so it stands for every way of banding values, or failing to.
pub fn load(
  edit dimension: Dimension<Text, Bands>,
  effective: Date,
  rows: [Row<Text, Values>],
  lookup: Map<Values, Bands>,
) {
  spec before = old dimension

  // A load succeeds exactly when its rows have bands, agree with each other and rewrite no history.
  claim succeeds == every row in rows {
    lookup.get(row.values) is some(bands)
      and (every other in rows {
        other.customer != row.customer or lookup.get(other.values) == bands
      })
      and (before.last_loaded(row.customer) is not some(last)
        or last <= effective
        or before.bands_on(row.customer, effective) == bands)
  }

  claim if fails { identical(dimension, before) }

  // Each customer in the load has the bands of their row on its date.
  claim if succeeds {
    every row in rows {
      dimension.bands_on(row.customer, effective) == lookup.get(row.values)
    }
  }

  // The latest date is remembered even if no version is added. An earlier one would let a late row
  // overrule a load, and a later one would refuse good loads.
  claim if succeeds {
    every row in rows {
      dimension.last_loaded(row.customer)
        == if before.last_loaded(row.customer) is some(last) and last > effective {
          last
        } else {
          effective
        }
    }
  }

  // Values that land in a customer's current bands add no version.
  claim every row in rows {
    if before.current_key(row.customer) is some(key)
        and before.bands_of(key) == lookup.get(row.values) {
      dimension.versions(row.customer) == before.versions(row.customer)
    }
  }

  // Other bands add one version, close the previous one on the same date, and keep the rest. If the
  // current version began on that date they take its place, and if they're the bands of the version
  // before, that one is open again.
  claim if succeeds {
    every row in rows {
      was = before.versions(row.customer)
      now = dimension.versions(row.customer)
      kept = if was.last()?.from == effective { was.size - 1 } else { was.size }
      if before.bands_on(row.customer, effective) == lookup.get(row.values) {
        now == was
      } else {
        (if kept < was.size
            and kept > 0
            and before.bands_of(was[kept - 1].key) == lookup.get(row.values) {
          now.size == kept and now[kept - 1].until is none
        } else {
          now.size == kept + 1
            and now[kept].from == effective
            and (kept == 0 or now[kept - 1].until == effective)
        }) and every i in 0..kept { now[i].key == was[i].key and now[i].from == was[i].from }
      }
    }
  }

  // Other customers, earlier dates and the meaning of each key are left alone.
  claim every customer: Text {
    rows.any(row => row.customer == customer)
      or (dimension.versions(customer) == before.versions(customer)
        and dimension.last_loaded(customer) == before.last_loaded(customer))
  }

  claim every customer: Text {
    every date: Date {
      if date < effective {
        dimension.key_on(customer, date) == before.key_on(customer, date)
      }
    }
  }

  claim every key: ProfileKey<Bands> {
    if before.bands_of(key) is some(bands) { dimension.bands_of(key) == bands }
  }

  // A load that isn't late finds its customers in their current bands.
  prove every row in rows {
    before.last_loaded(row.customer) is not some(last)
      or effective < last
      or before.key_on(row.customer, effective) == before.current_key(row.customer)
  }

  dimension.load(effective, rows, values => lookup.get(values) else fail NoBand {})
}

// The same load, and what it does to the profile table.
pub fn load_profiles(
  edit dimension: Dimension<Text, Bands>,
  effective: Date,
  rows: [Row<Text, Values>],
  lookup: Map<Values, Bands>,
) {
  spec before = old dimension

  // It adds the new bands of its rows, in their order.
  claim if succeeds {
    dimension.profiles() == with_profiles(before.profiles(), rows.map(row => lookup[row.values]))
  }

  // It adds no profile but those of its rows.
  claim every bands in dimension.profiles() {
    before.profiles().has(bands) or rows.any(row => lookup.get(row.values) == bands)
  }

  // Nor does it list a cleared one again, unless a row has its bands.
  claim every key: ProfileKey<Bands> {
    if dimension.bands_of(key) is some(bands) {
      before.bands_of(key) == bands or rows.any(row => lookup.get(row.values) == bands)
    }
  }

  dimension.load(effective, rows, values => lookup.get(values) else fail NoBand {})
}

// ---- Corrections ----

pub fn correct(
  edit dimension: Dimension<Text, Bands>,
  from: Date,
  until: Date?,
  rows: [Row<Text, Values>],
  lookup: Map<Values, Bands>,
) {
  spec before = old dimension

  // A correction succeeds exactly when its period has a day, and its rows have bands, agree with
  // each other and have a version to follow any end.
  claim succeeds
    == ((until is not some(end) or from < end) and every row in rows {
      lookup.get(row.values) is some(bands)
        and (every other in rows {
          other.customer != row.customer or lookup.get(other.values) == bands
        })
        and (until is not some(end) or before.key_on(row.customer, end) is not none)
    })

  claim if fails { identical(dimension, before) }

  // Each customer in it has the bands of their row throughout the period.
  claim if succeeds {
    every row in rows {
      every date: Date {
        if from <= date and (until is not some(end) or date < end) {
          dimension.bands_on(row.customer, date) == lookup.get(row.values)
        }
      }
    }
  }

  // An end never takes the last loaded date back. With no end, it becomes the first day.
  claim if succeeds {
    every row in rows {
      dimension.last_loaded(row.customer)
        == if until is some(end) {
          if before.last_loaded(row.customer) is some(last) and last > end { last } else { end }
        } else {
          from
        }
    }
  }

  // Other days, other customers and the meaning of each key are left alone.
  claim every customer: Text {
    every date: Date {
      if date < from or (until is some(end) and end <= date) {
        dimension.key_on(customer, date) == before.key_on(customer, date)
      }
    }
  }

  claim every customer: Text {
    rows.any(row => row.customer == customer)
      or (dimension.versions(customer) == before.versions(customer)
        and dimension.last_loaded(customer) == before.last_loaded(customer))
  }

  claim every key: ProfileKey<Bands> {
    if before.bands_of(key) is some(bands) { dimension.bands_of(key) == bands }
  }

  // It adds the new bands of its rows, in their order.
  claim if succeeds {
    dimension.profiles() == with_profiles(before.profiles(), rows.map(row => lookup[row.values]))
  }

  _ = dimension.correct(from, until, rows, values => lookup.get(values) else fail NoBand {})
}

// The same correction, and what it does to cleared profiles.
pub fn correct_profiles(
  edit dimension: Dimension<Text, Bands>,
  from: Date,
  until: Date?,
  rows: [Row<Text, Values>],
  lookup: Map<Values, Bands>,
) {
  spec before = old dimension

  // It lists no cleared profile again, unless a row has its bands.
  claim every key: ProfileKey<Bands> {
    if dimension.bands_of(key) is some(bands) {
      before.bands_of(key) == bands or rows.any(row => lookup.get(row.values) == bands)
    }
  }

  _ = dimension.correct(from, until, rows, values => lookup.get(values) else fail NoBand {})
}

// The same correction, and what it reports.
pub fn correct_and_report(
  edit dimension: Dimension<Text, Bands>,
  from: Date,
  until: Date?,
  rows: [Row<Text, Values>],
  lookup: Map<Values, Bands>,
) -> List<KeyChange<Text, Bands>> {
  spec before = old dimension

  // Each entry has a day, and on each of its days the key went from its old one to its new one.
  claim if succeeds {
    every change in result {
      change.old_key != change.new_key
        and (change.until is not some(end) or change.from < end)
        and every date: Date {
          if change.from <= date and (change.until is not some(end) or date < end) {
            before.key_on(change.customer, date) == change.old_key
              and dimension.key_on(change.customer, date) == change.new_key
          }
        }
    }
  }

  // A caller who updates dated facts by `covers` misses none that's stale, and touches no other.
  claim if succeeds {
    every customer: Text {
      every date: Date {
        (dimension.key_on(customer, date) != before.key_on(customer, date))
          == any change in result { change.customer == customer and change.covers(date) }
      }
    }
  }

  // A customer's entries are in date order and share no day. Two that meet have different old keys.
  claim if succeeds {
    every later in 0..result.size {
      every earlier in 0..later {
        if result[earlier].customer == result[later].customer {
          result[earlier].until is some(end)
            and end <= result[later].from
            and (end < result[later].from or result[earlier].old_key != result[later].old_key)
        }
      }
    }
  }

  dimension.correct(from, until, rows, values => lookup.get(values) else fail NoBand {})
}

// ---- Late files ----

pub fn load_late(
  edit dimension: Dimension<Text, Bands>,
  effective: Date,
  rows: [Row<Text, Values>],
  files: [File<Text, Values>],
  lookup: Map<Values, Bands>,
) {
  spec before = old dimension

  // It succeeds exactly when its rows have bands and agree with each other, and their customers
  // have a version on the date of each later file that lists them, as they do if it was loaded.
  claim succeeds == every row in rows {
    lookup.get(row.values) is some(bands)
      and (every other in rows {
        other.customer != row.customer or lookup.get(other.values) == bands
      })
      and every file in files {
        if effective < file.effective and file.rows.any(other => other.customer == row.customer) {
          before.key_on(row.customer, file.effective) is not none
        }
      }
  }

  claim if fails { identical(dimension, before) }

  // A row holds until a later file lists its customer.
  claim if succeeds {
    every row in rows {
      every date: Date {
        if effective <= date and not is_listed_between(files, row.customer, effective, date) {
          dimension.bands_on(row.customer, date) == lookup.get(row.values)
        }
      }
    }
  }

  // Every other day is left alone.
  claim every customer: Text {
    every date: Date {
      if date < effective or is_listed_between(files, customer, effective, date) {
        dimension.key_on(customer, date) == before.key_on(customer, date)
      }
    }
  }

  // So are other customers, and the meaning of each key.
  claim every customer: Text {
    rows.any(row => row.customer == customer)
      or (dimension.versions(customer) == before.versions(customer)
        and dimension.last_loaded(customer) == before.last_loaded(customer))
  }

  claim every key: ProfileKey<Bands> {
    if before.bands_of(key) is some(bands) { dimension.bands_of(key) == bands }
  }

  _ = dimension.load_late(effective, rows, files, values => lookup.get(values) else fail NoBand {})

  spec ends = next_dates(effective, files)
  prove every customer: Text {
    every date: Date {
      is_listed_between(files, customer, effective, date)
        == (ends.get(customer) is some(end) and end <= date)
    }
  }

  prove every row in rows {
    dimension.has_corrected(
      before,
      row.customer,
      lookup[row.values],
      effective,
      ends.get(row.customer),
    )
  }
}

// The same late file, and what it reports.
pub fn load_late_and_report(
  edit dimension: Dimension<Text, Bands>,
  effective: Date,
  rows: [Row<Text, Values>],
  files: [File<Text, Values>],
  lookup: Map<Values, Bands>,
) -> List<KeyChange<Text, Bands>> {
  spec before = old dimension

  // A caller who updates dated facts by `covers` misses none that's stale, and touches no other.
  claim if succeeds {
    every customer: Text {
      every date: Date {
        (dimension.key_on(customer, date) != before.key_on(customer, date))
          == any change in result { change.customer == customer and change.covers(date) }
      }
    }
  }

  claim if succeeds {
    every change in result {
      every date: Date {
        if change.covers(date) {
          before.key_on(change.customer, date) == change.old_key
            and dimension.key_on(change.customer, date) == change.new_key
        }
      }
    }
  }

  dimension.load_late(effective, rows, files, values => lookup.get(values) else fail NoBand {})
}

// Whether a file lists the customer after one date, and no later than another.
spec fn is_listed_between(
  files: [File<Text, Values>],
  customer: Text,
  after: Date,
  last: Date,
) -> Bool {
  any file in files {
    after < file.effective <= last and file.rows.any(row => row.customer == customer)
  }
}

// ---- Mistyped dates ----
//
// What the later days become, and the report, are only tested.

pub fn redate(
  edit dimension: Dimension<Text, Bands>,
  typed: Date,
  right: Date,
  files: [File<Text, Values>],
  lookup: Map<Values, Bands>,
) {
  spec before = old dimension

  // No file is refused for what's been loaded since. It only takes one of the right date, and rows
  // that have bands and agree within each file.
  claim succeeds
    == (files.any(file => file.effective == right) and every file in files {
      (file.effective < typed and file.effective < right) or every row in file.rows {
        lookup.get(row.values) is some(bands) and every other in file.rows {
          other.customer != row.customer or lookup.get(other.values) == bands
        }
      }
    })

  claim if fails { identical(dimension, before) }

  // Days before both dates, other customers and the meaning of each key are left alone.
  claim every customer: Text {
    every date: Date {
      if date < typed and date < right {
        dimension.key_on(customer, date) == before.key_on(customer, date)
      }
    }
  }

  claim every customer: Text {
    (any file in files {
      (typed <= file.effective or right <= file.effective)
        and file.rows.any(row => row.customer == customer)
    })
      or (dimension.versions(customer) == before.versions(customer)
        and dimension.last_loaded(customer) == before.last_loaded(customer))
  }

  claim every key: ProfileKey<Bands> {
    if before.bands_of(key) is some(bands) { dimension.bands_of(key) == bands }
  }

  _ = dimension.redate(typed, right, files, values => lookup.get(values) else fail NoBand {})
}

// ---- Clearings ----

pub fn clear(edit dimension: Dimension<Text, Bands>) -> List<Profile<Bands>> {
  spec before = old dimension

  // It returns exactly the listed profiles that no version has, with their bands.
  claim every key: ProfileKey<Bands> {
    result.any(profile => profile.key == key)
      == (before.bands_of(key) is not none and not has_a_version(before, key))
  }

  claim every profile in result { before.bands_of(profile.key) == profile.bands }

  // Each comes once, and in the order that they were listed, which is that of their numbers.
  claim every later in 0..result.size {
    every earlier in 0..later { result[earlier].key.number() < result[later].key.number() }
  }

  // Those can't be looked up any more, and the others are left alone.
  claim every profile in result {
    dimension.bands_of(profile.key) is none and dimension.key_of(profile.bands) is none
  }

  claim every key: ProfileKey<Bands> {
    result.any(profile => profile.key == key) or dimension.bands_of(key) == before.bands_of(key)
  }

  claim if result.is_empty() { identical(dimension, before) }

  // No customer loses anything. These are also all that a load or a correction is judged by.
  claim dimension.customers() == before.customers()
  claim every customer: Text {
    dimension.versions(customer) == before.versions(customer)
      and dimension.last_loaded(customer) == before.last_loaded(customer)
      and every date: Date {
        dimension.key_on(customer, date) == before.key_on(customer, date)
          and dimension.bands_on(customer, date) == before.bands_on(customer, date)
      }
  }

  // No key's number is freed, so a row that still carries one can never join to other bands.
  claim dimension.profiles() == before.profiles()

  dimension.clear_unused_profiles()
}

spec fn has_a_version(dimension: Dimension<Text, Bands>, key: ProfileKey<Bands>) -> Bool {
  any customer in dimension.customers() {
    any version in dimension.versions(customer) { version.key == key }
  }
}

proof fn used_keys_have_a_version(dimension: Dimension<Text, Bands>) {
  claim every key: ProfileKey<Bands> { dimension.is_used(key) == has_a_version(dimension, key) }
}

// ---- Keys, and the lists of profiles and customers ----

pub proof fn a_new_dimension_is_empty(customer: Text, key: ProfileKey<Bands>) {
  spec dimension = Dimension<Text, Bands>.new()

  claim dimension.versions(customer).is_empty() and dimension.bands_of(key) is none
  claim dimension.profiles().is_empty()
}

pub proof fn identical_bands_share_a_key(dimension: Dimension<Text, Bands>, a: Text, b: Text) {
  claim every of_a in dimension.versions(a) {
    every of_b in dimension.versions(b) {
      (dimension.bands_of(of_a.key) == dimension.bands_of(of_b.key)) == (of_a.key == of_b.key)
    }
  }
}

pub proof fn stored_keys_resolve(dimension: Dimension<Text, Bands>, customer: Text) {
  claim every version in dimension.versions(customer) {
    dimension.bands_of(version.key) is some(bands) and dimension.key_of(bands) == version.key
  }
}

pub proof fn a_key_and_its_bands_find_each_other(
  dimension: Dimension<Text, Bands>,
  key: ProfileKey<Bands>,
  bands: Bands,
) {
  claim (dimension.key_of(bands) == key) == (dimension.bands_of(key) == bands)
}

// A key's number is its place among all the profiles that there have been, cleared or not.
pub proof fn keys_count_up_from_zero(dimension: Dimension<Text, Bands>, key: ProfileKey<Bands>) {
  spec keys = dimension.keys()

  claim if dimension.bands_of(key) is some(bands) {
    key.number() < dimension.profiles().size and dimension.profiles()[Int(key.number())] == bands
  }

  claim every later in 0..keys.size {
    every earlier in 0..later { keys[earlier].number() < keys[later].number() }
  }

  claim keys.has(key) == (dimension.bands_of(key) is not none)
}

pub proof fn each_customer_is_listed_once(dimension: Dimension<Text, Bands>, customer: Text) {
  spec customers = dimension.customers()

  claim customers.has(customer) == not dimension.versions(customer).is_empty()
  claim every later in 0..customers.size { not customers[..later].has(customers[later]) }
}

// ---- Versions ----

pub proof fn versions_never_overlap(dimension: Dimension<Text, Bands>, customer: Text) {
  spec versions = dimension.versions(customer)

  claim every later in 0..versions.size {
    every earlier in 0..later {
      versions[earlier].until is some(end) and end <= versions[later].from
    }
  }
}

// So a customer and a start date are a key for the link table.
pub proof fn each_version_covers_a_day(dimension: Dimension<Text, Bands>, customer: Text) {
  spec versions = dimension.versions(customer)

  claim every version in versions { version.covers(version.from) }
  claim every later in 0..versions.size {
    every earlier in 0..later { versions[earlier].from < versions[later].from }
  }
}

// From a customer's first date on, every day is in a version, and `key_on` gives that one's key.
pub proof fn versions_leave_no_gap(dimension: Dimension<Text, Bands>, customer: Text, date: Date) {
  spec versions = dimension.versions(customer)

  claim if versions.first() is some(first) and first.from <= date {
    any version in versions {
      version.from <= date
        and (version.until is not some(end) or date < end)
        and dimension.key_on(customer, date) == version.key
    }
  } else {
    dimension.key_on(customer, date) is none
  }
}

// A caller who joins a dated fact to the versions by `covers` neither loses it nor counts it twice.
pub proof fn one_version_covers_a_day(
  dimension: Dimension<Text, Bands>,
  customer: Text,
  date: Date,
) {
  spec versions = dimension.versions(customer)
  spec key = dimension.key_on(customer, date)

  claim (key is not none) == any version in versions { version.covers(date) }
  claim every version in versions { not version.covers(date) or version.key == key }
  claim every later in 0..versions.size {
    every earlier in 0..later {
      not (versions[earlier].covers(date) and versions[later].covers(date))
    }
  }
}

pub proof fn the_last_version_is_current(dimension: Dimension<Text, Bands>, customer: Text) {
  claim if dimension.versions(customer).last() is some(last) {
    last.until is none
      and dimension.current_key(customer) == last.key
      and dimension.last_loaded(customer) is some(loaded)
      and last.from <= loaded
  } else {
    dimension.current_key(customer) is none and dimension.last_loaded(customer) is none
  }
}

// The claims on `load` rely on `bands_on`, and so does its code.
pub proof fn bands_on_follows_the_key(
  dimension: Dimension<Text, Bands>,
  customer: Text,
  date: Date,
) {
  claim if dimension.key_on(customer, date) is some(key) {
    dimension.bands_on(customer, date) == dimension.bands_of(key)
  } else {
    dimension.bands_on(customer, date) is none
  }
}

// However a Dimension came about, it has no version that changes nothing.
pub proof fn each_version_changes_a_band(dimension: Dimension<Text, Bands>, customer: Text) {
  spec versions = dimension.versions(customer)

  claim every i in 1..versions.size {
    dimension.bands_of(versions[i].key) != dimension.bands_of(versions[i - 1].key)
  }
}

// If a customer has the same bands on each day in two Dimensions, they have the same versions in
// both, whatever loads led there. Only the keys' numbers may differ, since a replaced load uses
// one.
pub proof fn versions_depend_only_on_the_days(
  a: Dimension<Text, Bands>,
  b: Dimension<Text, Bands>,
  customer: Text,
  at: Size,
) {
  require every date: Date { a.bands_on(customer, date) == b.bands_on(customer, date) }

  claim have_same_start(a, b, customer, at)
  claim a.versions(customer).get(at)?.until == b.versions(customer).get(at)?.until

  // A version ends where the next one starts.
  starts_agree(a, b, customer, at)
  starts_agree(a, b, customer, at + 1)
}

// Whether both have a version at this position, from the same date in the same bands, or neither
// has.
spec fn have_same_start(
  a: Dimension<Text, Bands>,
  b: Dimension<Text, Bands>,
  customer: Text,
  at: Int,
) -> Bool {
  of_a = a.versions(customer)
  of_b = b.versions(customer)
  if 0 <= at < of_a.size and at < of_b.size {
    of_a[at].from == of_b[at].from and a.bands_of(of_a[at].key) == b.bands_of(of_b[at].key)
  } else {
    at < 0 or (at >= of_a.size and at >= of_b.size)
  }
}

proof fn starts_agree(
  a: Dimension<Text, Bands>,
  b: Dimension<Text, Bands>,
  customer: Text,
  at: Int,
) {
  require at >= 0
  require every date: Date { a.bands_on(customer, date) == b.bands_on(customer, date) }
  decreases at

  claim have_same_start(a, b, customer, at)

  if at > 0 { starts_agree(a, b, customer, at - 1) }
  starts_no_later(a, b, customer, at)
  starts_no_later(b, a, customer, at)
}

// Where `a` starts a version the bands change, so `b` can't still be in the version before.
proof fn starts_no_later(
  a: Dimension<Text, Bands>,
  b: Dimension<Text, Bands>,
  customer: Text,
  at: Int,
) {
  spec of_a = a.versions(customer)
  spec of_b = b.versions(customer)

  require at >= 0 and have_same_start(a, b, customer, at - 1)
  require every date: Date { a.bands_on(customer, date) == b.bands_on(customer, date) }

  claim if at < of_a.size {
    at < of_b.size
      and of_b[at].from <= of_a[at].from
      and b.bands_on(customer, of_a[at].from) == a.bands_of(of_a[at].key)
  }

  if at < of_a.size {
    spec date = of_a[at].from
    each_version_covers_a_day(a, customer)
    each_version_changes_a_band(a, customer)
    one_version_covers_a_day(a, customer, date)
    one_version_covers_a_day(b, customer, date)
    prove a.bands_on(customer, date) == a.bands_of(of_a[at].key)
    prove b.bands_on(customer, date) == a.bands_of(of_a[at].key)
    prove if at > 0 { not of_b[at - 1].covers(date) }
  }
}

// ---- Saving and reading ----

// Whatever was saved, a Dimension that's read back keeps the rules above.
pub fn restore(take saved: Saved<Text, Bands>) -> Dimension<Text, Bands>? {
  spec profiles = (old saved).profiles
  spec entries = (old saved).customers

  // Saved data is accepted exactly when it keeps the rules.
  claim (result is not none)
    == (has_sound_profiles(profiles) and has_sound_customers(entries, profiles))

  // No customer is dropped or added, and each has their own history. It's as it was saved, unless
  // it had a version that covers no day.
  claim if result is some(dimension) {
    dimension.customers() == entries.map(entry => entry.customer) and every entry in entries {
      dimension.last_loaded(entry.customer) == entry.last_loaded
        and (dimension.versions(entry.customer) == entry.versions
          or any version in entry.versions { version.until == version.from })
    }
  }

  // Either way, they have the key that was saved for each day, and none before their first.
  claim if result is some(dimension) {
    every entry in entries {
      every version in entry.versions {
        every date: Date {
          if version.covers(date) { dimension.key_on(entry.customer, date) == version.key }
        }
      }
    }
  }

  claim if result is some(dimension) {
    every entry in entries {
      every date: Date {
        if date < entry.versions[0].from { dimension.key_on(entry.customer, date) is none }
      }
    }
  }

  Dimension<Text, Bands>.from_stand_in(saved)
}

// The same reading, and what it does with the profiles.
pub fn restore_profiles(take saved: Saved<Text, Bands>) -> Dimension<Text, Bands>? {
  spec profiles = (old saved).profiles

  // Each key means what it did. A cleared one stays cleared, unless a version has it.
  claim if result is some(dimension) { dimension.profiles() == profiles.values }
  claim if result is some(dimension) {
    every key: ProfileKey<Bands> {
      if key.number() < (1 << 32) and profiles.has(key) {
        dimension.bands_of(key) == profiles.get(key)
      }
    }
  }

  claim if result is some(dimension) {
    every key: ProfileKey<Bands> {
      (dimension.bands_of(key) is not none)
        == (key.number() < profiles.size()
          and (profiles.id_at(Int(key.number())) == key or has_a_version(dimension, key)))
    }
  }

  read_back = try Dimension<Text, Bands>.from_stand_in(saved)
  proof keys_that_resolve(read_back, old saved)
  proof used_keys_have_a_version(read_back)
  read_back
}

// No two profiles have the same bands, their keys count up from 0, and none is missing. The id of
// a cleared one is its key plus 2^32.
spec fn has_sound_profiles(profiles: IdMap<Bands>) -> Bool {
  next_number(profiles) == profiles.size() and every at, bands in profiles.values {
    (profiles.id_at(at).number() == at or profiles.id_at(at).number() == at + (1 << 32))
      and every earlier in 0..at { profiles.values[earlier] != bands }
  }
}

spec fn has_sound_customers(entries: [SavedCustomer<Text, Bands>], profiles: IdMap<Bands>) -> Bool {
  every at, entry in entries {
    (every earlier in 0..at { entries[earlier].customer != entry.customer })
      and not entry.versions.is_empty()
      and every i, version in entry.versions {
        version.key.number() < profiles.size()
          and if entry.versions.get(i + 1) is some(next) {
            version.until == next.from and version.from <= next.from and version.key != next.key
          } else {
            version.until is none and version.from <= entry.last_loaded
          }
      }
  }
}

// Every Dimension that's saved is accepted, and answers as it did before.
pub fn save_and_restore(dimension: Dimension<Text, Bands>) -> Dimension<Text, Bands>? {
  claim result is some(restored)
    and restored.keys() == dimension.keys()
    and restored.profiles() == dimension.profiles()
    and restored.customers() == dimension.customers()

  claim if result is some(restored) {
    every key: ProfileKey<Bands> { restored.bands_of(key) == dimension.bands_of(key) }
  }

  claim if result is some(restored) {
    every customer: Text {
      restored.versions(customer) == dimension.versions(customer)
        and restored.last_loaded(customer) == dimension.last_loaded(customer)
    }
  }

  saved = dimension.stand_in()
  spec written = saved
  read_back = try Dimension<Text, Bands>.from_stand_in(saved)
  proof reading_undoes_saving(dimension, written, read_back)
  read_back
}
