// One customer's links to profiles, over time.

part history/loading, history/correcting, history/reporting, history/reading

import idmap { Id }
import time { Date }

// A link to a profile. It covers the days from `from` up to, but not including, `until`, which is
// none for the current version.
//
// Frozen, since it's part of saving or reading a Dimension. See saving.stet.
pub data Version<Bands> { key: Id<Bands>, from: Date, until: Date? }

pub fn Version.covers(self, date: Date) -> Bool {
  @from <= date and (@until is not some(until) or date < until)
}

// Frozen, since it's part of saving or reading a Dimension. See saving.stet.
pub type History<Bands> {
  pub readonly versions: List<Version<Bands>>,

  // The date of the latest load, even if it added no version. A change dated before this would
  // overrule what that load said, so `advance` can't make one. `correct` can, and moves this date.
  pub readonly last_loaded: Date,
} where versions.size > 0
  claim is_timeline(@versions)
  claim each_covers_a_day(@versions)
  claim every i in 1..@versions.size { @versions[i].key != @versions[i - 1].key }
  claim @versions[@versions.size - 1].from <= @last_loaded

// Whether each version ends where the next begins, in date order, and the last is still open.
pub spec fn is_timeline<Bands>(versions: [Version<Bands>]) -> Bool {
  every i in 0..versions.size {
    versions[i].until == versions.get(i + 1)?.from
      and every j in 0..i { versions[j].from <= versions[i].from }
  }
}

// Whether no two versions of a timeline start on the same date.
pub spec fn each_covers_a_day<Bands>(versions: [Version<Bands>]) -> Bool {
  every i in 1..versions.size { versions[i - 1].from < versions[i].from }
}

// Frozen, since it's part of saving or reading a Dimension. See saving.stet.
pub fn History.new(key: Id<Bands>, from: Date) -> History<Bands> {
  History { versions: [Version { key, from, until: none }], last_loaded: from }
}

// Frozen, since it's part of saving or reading a Dimension. See saving.stet.
pub fn History.current(self) -> Version<Bands> { @versions[@versions.size - 1] }

// Returns the key of the version that covers the date, or none if it's before the first version.
pub fn History.key_on(self, date: Date) -> Id<Bands>? {
  claim (result is none) == (date < @versions[0].from)
  claim every version in @versions {
    if version.covers(date) { result == version.key }
  }

  started = @versions.partition_point(version => version.from <= date)
  @versions.get(started - 1)?.key
}

// Claims use this, and not `Version.covers`, so that one slip can't change both them and the code.
pub spec fn is_within(date: Date, from: Date, until: Date?) -> Bool {
  from <= date and (until is not some(end) or date < end)
}
