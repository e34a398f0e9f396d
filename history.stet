// One customer's links to profiles, over time.

import idmap { Id }
import time { Date }

// A link to a profile. It covers the days from `from` up to, but not including, `until`, which is
// none for the current version.
pub data Version<Bands> { key: Id<Bands>, from: Date, until: Date? }

pub fn Version.covers(self, date: Date) -> Bool {
  @from <= date and (@until is not some(until) or date < until)
}

// A stretch of days on which a correction changed a customer's key, from `from` up to, but not
// including, `until`, which is none if it's open. `old_key` is none if they had no version then.
pub data KeyChange<Customer, Bands> {
  customer: Customer,
  from: Date,
  until: Date?,
  old_key: Id<Bands>?,
  new_key: Id<Bands>,
}

pub fn KeyChange.covers(self, date: Date) -> Bool {
  @from <= date and (@until is not some(until) or date < until)
}

pub type History<Bands> {
  pub readonly versions: List<Version<Bands>>,

  // The date of the latest load, even if it added no version. A change dated before this would
  // overrule what that load said, which only a correction may do. A correction moves this date too.
  pub readonly last_loaded: Date,
} where versions.size > 0
  claim is_timeline(@versions)
  claim each_covers_a_day(@versions)
  claim every i in 1..@versions.size { @versions[i].key != @versions[i - 1].key }
  claim @versions[@versions.size - 1].from <= @last_loaded

// Whether each version ends where the next begins, in date order, and the last is still open.
pub spec fn is_timeline<Bands>(versions: [Version<Bands>]) -> Bool {
  every i in 0..versions.size {
    versions[i].until == versions.get(i + 1)?.from
      and every j in 0..i { versions[j].from <= versions[i].from }
  }
}

// Whether no two versions of a timeline start on the same date.
pub spec fn each_covers_a_day<Bands>(versions: [Version<Bands>]) -> Bool {
  every i in 1..versions.size { versions[i - 1].from < versions[i].from }
}

pub fn History.new(key: Id<Bands>, from: Date) -> History<Bands> {
  History { versions: [Version { key, from, until: none }], last_loaded: from }
}

pub fn History.current(self) -> Version<Bands> { @versions[@versions.size - 1] }

// Returns the key of the version that covers the date, or none if it's before the first version.
pub fn History.key_on(self, date: Date) -> Id<Bands>? {
  claim (result is none) == (date < @versions[0].from)
  claim every version in @versions {
    if version.covers(date) { result == version.key }
  }

  started = @versions.partition_point(version => version.from <= date)
  @versions.get(started - 1)?.key
}

// Records that the customer has this profile from the effective date on.
pub fn History.advance(edit self, key: Id<Bands>, effective: Date) {
  proved require effective >= @last_loaded

  spec was = old @versions
  spec current = (old self).current()
  spec earlier = was[..was.size - 1]
  spec opened = Version { key, from: effective, until: none }

  claim @last_loaded == effective
  claim @versions
    == if key == current.key {
      was
    } else if current.from < effective {
      earlier + [Version { ..current, until: effective }, opened]
    } else if earlier.last() is some(previous) and previous.key == key {
      was[..was.size - 2] + [Version { ..previous, until: none }]
    } else {
      earlier + [opened]
    }

  claim every date: Date {
    @key_on(date) == if date >= effective { some(key) } else { (old self).key_on(date) }
  }

  last = @versions.size - 1
  if key != @current().key {
    if @current().from < effective {
      @versions[last].until = effective
      @versions.push(Version { key, from: effective, until: none })
    } else if last > 0 and @versions[last - 1].key == key {
      // A change is taken back on its date, so the version before it carries on.
      @versions.truncate(last)
      @versions[last - 1].until = none
    } else {
      // Closing the current version on its first day would leave it covering none.
      @versions[last].key = key
    }
  }

  @last_loaded = effective
}

pub spec fn is_within(date: Date, from: Date, until: Date?) -> Bool {
  from <= date and (until is not some(end) or date < end)
}

// Records that the customer had this profile from one day up to another, or for good if there's no
// end, whatever was recorded for those days.
pub fn History.correct(edit self, key: Id<Bands>, from: Date, until: Date?) {
  proved require until is not some(end) or (from < end and @versions[0].from <= end)

  claim every date: Date {
    @key_on(date) == if is_within(date, from, until) { some(key) } else { (old self).key_on(date) }
  }

  claim @last_loaded == if until is some(end) { max(old @last_loaded, end) } else { from }
  claim every kept in @versions {
    kept.key == key or any version in old @versions { version.key == kept.key }
  }

  // This replaces the versions from the one before the period, if any, to the one that follows it.
  // Those two are cut short, or joined to the period if they have its key.
  first = @versions[1..].partition_point(version => version.from < from)
  later = @versions[first + 1..]
  last = first + later.partition_point(version => until is not some(end) or version.from <= end)
  before = @versions[first]
  after = @versions[last]

  prove (first == 0 or before.from < from) and (before.until is not some(next) or from <= next)
  prove if until is some(end) { after.covers(end) } else { after.until is none }

  var pieces = List<Version<Bands>>(), start = from
  if before.from < from {
    if before.key == key {
      start = before.from
    } else {
      pieces.push(Version { ..before, until: from })
    }
  }

  if until is some(end) and after.key != key {
    pieces.push(Version { key, from: start, until })
    pieces.push(Version { ..after, from: end })
  } else {
    pieces.push(Version { key, from: start, until: after.until })
  }

  @splice(first, last, pieces, if until is some(end) { max(@last_loaded, end) } else { from })
}

// Puts the pieces in the place of the versions from `first` to `last`.
fn History.splice(
  edit self,
  first: Int,
  last: Int,
  take pieces: List<Version<Bands>>,
  last_loaded: Date,
) {
  require 0 <= first <= last < @versions.size and pieces.size > 0

  spec was = old @versions
  spec given = old pieces

  proved require every i in 1..pieces.size { pieces[i - 1].leads_to(pieces[i]) }
  proved require first == 0 or @versions[first - 1].leads_to(pieces[0])
  proved require if @versions.get(last + 1) is some(next) {
    pieces[pieces.size - 1].leads_to(next) and @last_loaded <= last_loaded
  } else {
    pieces[pieces.size - 1].until is none and pieces[pieces.size - 1].from <= last_loaded
  }

  claim @last_loaded == last_loaded and @versions == was[..first] + given + was[last + 1..]
  claim every piece in given {
    every date: Date { not piece.covers(date) or @key_on(date) == piece.key }
  }

  claim every date: Date {
    if (date < given[0].from and date < was[first].from)
        or (was[last].until is some(end) and end <= date) {
      @key_on(date) == (old self).key_on(date)
    }
  }

  @versions.replace_range(first, last + 1, pieces)
  @last_loaded = last_loaded

  prove every i in 1..@versions.size { @versions[i - 1].leads_to(@versions[i]) }
  proof a_chain_is_in_order(@versions)
}

// Whether the next version could come straight after this one.
spec fn Version.leads_to(self, next: Version<Bands>) -> Bool {
  @from < next.from and @until == next.from and @key != next.key
}

proof fn a_chain_is_in_order<Bands>(versions: [Version<Bands>]) {
  require every i in 1..versions.size { versions[i - 1].leads_to(versions[i]) }

  claim every i in 0..versions.size {
    every j in 0..i { versions[j].from <= versions[i].from }
  }
}

// Returns what `correct` would change, in date order. Neighbouring versions have different keys, so
// no two of these could be joined.
pub fn History.changes<Bands, Customer: Copy>(
  self,
  customer: Customer,
  new_key: Id<Bands>,
  from: Date,
  until: Date?,
) -> List<KeyChange<Customer, Bands>> {
  proved require until is not some(end) or (from < end and @versions[0].from <= end)

  claim every change in result {
    change.customer == customer
      and change.new_key == new_key
      and @is_changed_by(change, from, until)
  }

  claim every date: Date {
    if is_within(date, from, until) and @key_on(date) != new_key {
      any change in result { change.covers(date) }
    }
  }

  claim every later in 0..result.size {
    every earlier in 0..later { result[earlier].comes_before(result[later]) }
  }

  var changes = List<KeyChange<Customer, Bands>>()
  if from < @versions[0].from {
    changes.push(KeyChange { customer, from, until: @versions[0].from, old_key: none, new_key })
  }

  started = @versions.partition_point(version => version.from <= from)
  for at in max(started - 1, 0)..@versions.size {
    invariant every change in changes {
      change.customer == customer
        and change.new_key == new_key
        and @is_changed_by(change, from, until)
    }

    invariant every date: Date {
      if is_within(date, from, until)
          and @key_on(date) != new_key
          and (at == @versions.size or date < @versions[at].from) {
        any change in changes { change.covers(date) }
      }
    }

    // The changes so far are in order, and the next one will come after them all.
    invariant every later in 0..changes.size {
      every earlier in 0..later { changes[earlier].comes_before(changes[later]) }
    }

    invariant at == @versions.size or every change in changes {
      change.until is some(end)
        and (end < @versions[at].from
          or (end == @versions[at].from and change.old_key != @versions[at].key))
    }

    version = @versions[at]
    if until is some(end) and end <= version.from { break }
    if version.key == new_key { continue }
    changes.push(KeyChange {
      customer,
      from: max(from, version.from),
      until: earlier_end(until, version.until),
      old_key: version.key,
      new_key,
    })
  }

  changes
}

// Whether the change covers some of the period's days and no others, on all of which this history
// has its old key and not its new one.
pub spec fn History.is_changed_by<Bands, Customer>(
  self,
  change: KeyChange<Customer, Bands>,
  from: Date,
  until: Date?,
) -> Bool {
  change.covers(change.from) and change.old_key != change.new_key and every date: Date {
    if change.covers(date) {
      is_within(date, from, until) and @key_on(date) == change.old_key
    }
  }
}

// Whether this ends by the day that the other starts, and the two couldn't be one stretch.
pub spec fn KeyChange.comes_before(self, other: KeyChange<Customer, Bands>) -> Bool {
  @until is some(end) and (end < other.from or (end == other.from and @old_key != other.old_key))
}

// An end of none never comes.
fn earlier_end(a: Date?, b: Date?) -> Date? {
  if a is some(first) and b is some(second) { min(first, second) } else { a else b }
}

// Whether these versions and this date could have been saved. Earlier releases of the package kept
// a version that was replaced on its first day, so some may cover no day.
pub spec fn is_history<Bands>(versions: [Version<Bands>], last_loaded: Date) -> Bool {
  versions.last() is some(last)
    and last.from <= last_loaded
    and is_timeline(versions)
    and every i in 1..versions.size { versions[i].key != versions[i - 1].key }
}

// Whether this has the key that the saved versions give each day, and none before they start. If
// each of them covers a day, they're kept as they are.
pub spec fn History.is_read_from(self, saved: [Version<Bands>]) -> Bool {
  saved.first()?.from == @versions[0].from
    and (every version in saved {
      every date: Date { not version.covers(date) or @key_on(date) == version.key }
    })
    and (not each_covers_a_day(saved) or @versions == saved)
}

// Rebuilds a history, or returns none if these versions couldn't have been saved. It replays them
// as changes, which drops those that cover no day, and joins neighbours that have the same key.
pub fn History.restore(versions: [Version<Bands>], last_loaded: Date) -> History<Bands>? {
  claim (result is not none) == is_history(versions, last_loaded)
  claim if result is some(history) {
    history.is_read_from(versions) and history.last_loaded == last_loaded
  }

  claim if result is some(history) {
    every kept in history.versions {
      any version in versions { version.key == kept.key }
    }
  }

  first = try versions.first()
  var history = History.new(first.key, first.from)
  for at, version in versions[1..] {
    invariant history.last_loaded == versions[at].from and history.current().key == versions[at].key
    invariant history.versions[0].from == first.from
    invariant every kept in history.versions {
      any saved in versions { saved.key == kept.key }
    }

    invariant every i in 0..at {
      versions[i].until == versions[i + 1].from and versions[i].key != versions[i + 1].key
    }

    invariant every j in 0..=at {
      every i in 0..j { versions[i].from <= versions[j].from }
    }

    invariant every done in versions[..at] {
      every date: Date { not done.covers(date) or history.key_on(date) == done.key }
    }

    invariant if each_covers_a_day(versions) {
      history.versions == versions[..at] + [Version { ..versions[at], until: none }]
    }

    previous = versions[at]
    if previous.until != version.from or version.from < previous.from { return none }
    if version.key == previous.key { return none }
    history.advance(version.key, version.from)
  }

  if versions[versions.size - 1].until is not none or last_loaded < history.last_loaded {
    return none
  }

  History { ..history, last_loaded }
}
