// How a correction overrules a period of a history.

part of history

// Records that the customer had this profile from one day up to another, or for good if there's no
// end, whatever was recorded for those days.
pub fn History.correct(edit self, key: Id<Bands>, from: Date, until: Date?) {
  proved require until is not some(end) or (from < end and @versions[0].from <= end)

  claim every date: Date {
    @key_on(date) == if is_within(date, from, until) { some(key) } else { (old self).key_on(date) }
  }

  claim @last_loaded == if until is some(end) { max(old @last_loaded, end) } else { from }
  claim every kept in @versions {
    kept.key == key or any version in old @versions { version.key == kept.key }
  }

  // This replaces the versions from the one before the period, if any, to the one that follows it.
  // Those two are cut short, or joined to the period if they have its key.
  first = @versions[1..].partition_point(version => version.from < from)
  later = @versions[first + 1..]
  last = first + later.partition_point(version => until is not some(end) or version.from <= end)
  before = @versions[first]
  after = @versions[last]

  prove (first == 0 or before.from < from) and (before.until is not some(next) or from <= next)
  prove if until is some(end) { after.covers(end) } else { after.until is none }

  var pieces = List<Version<Bands>>(), start = from
  if before.from < from {
    if before.key == key {
      start = before.from
    } else {
      pieces.push(Version { ..before, until: from })
    }
  }

  if until is some(end) and after.key != key {
    pieces.push(Version { key, from: start, until })
    pieces.push(Version { ..after, from: end })
  } else {
    pieces.push(Version { key, from: start, until: after.until })
  }

  @splice(first, last, pieces, if until is some(end) { max(@last_loaded, end) } else { from })
}

// Puts the pieces in the place of the versions from `first` to `last`.
fn History.splice(
  edit self,
  first: Int,
  last: Int,
  take pieces: List<Version<Bands>>,
  last_loaded: Date,
) {
  require 0 <= first <= last < @versions.size and pieces.size > 0

  spec was = old @versions
  spec given = old pieces

  proved require every i in 1..pieces.size { pieces[i - 1].leads_to(pieces[i]) }
  proved require first == 0 or @versions[first - 1].leads_to(pieces[0])
  proved require if @versions.get(last + 1) is some(next) {
    pieces[pieces.size - 1].leads_to(next) and @last_loaded <= last_loaded
  } else {
    pieces[pieces.size - 1].until is none and pieces[pieces.size - 1].from <= last_loaded
  }

  claim @last_loaded == last_loaded and @versions == was[..first] + given + was[last + 1..]
  claim every piece in given {
    every date: Date { not piece.covers(date) or @key_on(date) == piece.key }
  }

  claim every date: Date {
    if (date < given[0].from and date < was[first].from)
        or (was[last].until is some(end) and end <= date) {
      @key_on(date) == (old self).key_on(date)
    }
  }

  @versions.replace_range(first, last + 1, pieces)
  @last_loaded = last_loaded

  prove every i in 1..@versions.size { @versions[i - 1].leads_to(@versions[i]) }
  proof a_chain_is_in_order(@versions)
}

// Whether the next version could come straight after this one.
spec fn Version.leads_to(self, next: Version<Bands>) -> Bool {
  @from < next.from and @until == next.from and @key != next.key
}

proof fn a_chain_is_in_order<Bands>(versions: [Version<Bands>]) {
  require every i in 1..versions.size { versions[i - 1].leads_to(versions[i]) }

  claim every i in 0..versions.size {
    every j in 0..i { versions[j].from <= versions[i].from }
  }
}
