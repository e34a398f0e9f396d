// One customer's links to profiles, over time.

import idmap { Id }
import time { Date }

// A link to a profile. It covers the days from `from` up to, but not including, `until`, which is
// none for the current version.
pub data Version<Bands> { key: Id<Bands>, from: Date, until: Date? }

pub fn Version.covers(self, date: Date) -> Bool {
  @from <= date and (@until is not some(until) or date < until)
}

pub type History<Bands> {
  pub readonly versions: List<Version<Bands>>,

  // The date of the latest load, even if it added no version. A change dated before this would
  // overrule what that load said.
  pub readonly last_loaded: Date,
} where versions.size > 0
  claim is_timeline(@versions)
  claim every i in 1..@versions.size { @versions[i].key != @versions[i - 1].key }
  claim @versions[@versions.size - 1].from <= @last_loaded

// Whether each version ends where the next begins, in date order, and the last is still open.
pub spec fn is_timeline<Bands>(versions: [Version<Bands>]) -> Bool {
  every i in 0..versions.size {
    versions[i].until == versions.get(i + 1)?.from
      and every j in 0..i { versions[j].from <= versions[i].from }
  }
}

pub fn History.new(key: Id<Bands>, from: Date) -> History<Bands> {
  History { versions: [Version { key, from, until: none }], last_loaded: from }
}

pub fn History.current(self) -> Version<Bands> { @versions[@versions.size - 1] }

// Returns the key of the version that covers the date, or none if it's before the first version.
pub fn History.key_on(self, date: Date) -> Id<Bands>? {
  claim (result is none) == (date < @versions[0].from)
  claim every version in @versions {
    if version.covers(date) { result == version.key }
  }

  started = @versions.partition_point(version => version.from <= date)
  @versions.get(started - 1)?.key
}

// Records that the customer has this profile from the effective date on.
pub fn History.advance(edit self, key: Id<Bands>, effective: Date) {
  proved require effective >= @last_loaded

  spec current = (old self).current()

  claim @last_loaded == effective
  claim @versions
    == if key == current.key {
      old @versions
    } else {
      (old @versions)[..old @versions.size - 1]
        + [Version { ..current, until: effective }, Version { key, from: effective, until: none }]
    }

  claim every date: Date {
    @key_on(date) == if date >= effective { some(key) } else { (old self).key_on(date) }
  }

  if key != @current().key {
    @versions[@versions.size - 1].until = effective
    @versions.push(Version { key, from: effective, until: none })
  }

  @last_loaded = effective
}

// Whether some series of loads could have left these versions, and this date.
pub spec fn is_history<Bands>(versions: [Version<Bands>], last_loaded: Date) -> Bool {
  versions.last() is some(last)
    and last.from <= last_loaded
    and is_timeline(versions)
    and every i in 1..versions.size { versions[i].key != versions[i - 1].key }
}

// Rebuilds a history, or returns none if no series of loads could have left these versions.
pub fn History.restore(versions: [Version<Bands>], last_loaded: Date) -> History<Bands>? {
  claim if result is some(history) {
    history.versions == versions and history.last_loaded == last_loaded
  }

  spec is_sound = is_history(versions, last_loaded)

  claim (result is not none) == is_sound

  first = try versions.first()
  var history = History.new(first.key, first.from)
  for at, version in versions[1..] {
    invariant if is_sound {
      history.versions == versions[..at] + [Version { ..versions[at], until: none }]
        and history.last_loaded == versions[at].from
    }

    if version.from < history.last_loaded { return none }
    history.advance(version.key, version.from)
  }

  if history.versions != versions or last_loaded < history.last_loaded { return none }
  History { ..history, last_loaded }
}
