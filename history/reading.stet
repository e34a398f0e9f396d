// How a history is read from saved data.

part of history

// Whether these versions and this date could have been saved. Earlier releases of the package kept
// a version that was replaced on its first day, so some may cover no day.
pub spec fn is_history<Bands>(versions: [Version<Bands>], last_loaded: Date) -> Bool {
  versions.last() is some(last)
    and last.from <= last_loaded
    and is_timeline(versions)
    and every i in 1..versions.size { versions[i].key != versions[i - 1].key }
}

// Whether this has the key that the saved versions give each day, and none before they start. If
// each of them covers a day, they're kept as they are.
pub spec fn History.is_read_from(self, saved: [Version<Bands>]) -> Bool {
  saved.first()?.from == @versions[0].from
    and (every version in saved {
      every date: Date { not version.covers(date) or @key_on(date) == version.key }
    })
    and (not each_covers_a_day(saved) or @versions == saved)
}

// Rebuilds a history, or returns none if these versions couldn't have been saved. It replays them
// as changes, which drops those that cover no day, and joins neighbours that have the same key.
//
// Frozen, since it's part of saving or reading a Dimension. See saving.stet.
pub fn History.restore(versions: [Version<Bands>], last_loaded: Date) -> History<Bands>? {
  claim (result is not none) == is_history(versions, last_loaded)
  claim if result is some(history) {
    history.is_read_from(versions) and history.last_loaded == last_loaded
  }

  claim if result is some(history) {
    every kept in history.versions {
      any version in versions { version.key == kept.key }
    }
  }

  first = try versions.first()
  var history = History.new(first.key, first.from)
  for at, version in versions[1..] {
    invariant history.last_loaded == versions[at].from and history.current().key == versions[at].key
    invariant history.versions[0].from == first.from
    invariant every kept in history.versions {
      any saved in versions { saved.key == kept.key }
    }

    invariant every i in 0..at {
      versions[i].until == versions[i + 1].from and versions[i].key != versions[i + 1].key
    }

    invariant every j in 0..=at {
      every i in 0..j { versions[i].from <= versions[j].from }
    }

    invariant every done in versions[..at] {
      every date: Date { not done.covers(date) or history.key_on(date) == done.key }
    }

    invariant if each_covers_a_day(versions) {
      history.versions == versions[..at] + [Version { ..versions[at], until: none }]
    }

    previous = versions[at]
    if previous.until != version.from or version.from < previous.from { return none }
    if version.key == previous.key { return none }
    history.advance(version.key, version.from)
  }

  if versions[versions.size - 1].until is not none or last_loaded < history.last_loaded {
    return none
  }

  History { ..history, last_loaded }
}
