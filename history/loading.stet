// How a load adds to a history.

part of history

// Records that the customer has this profile from the effective date on.
//
// Frozen, since it's part of saving or reading a Dimension. See saving.stet.
pub fn History.advance(edit self, key: Id<Bands>, effective: Date) {
  proved require effective >= @last_loaded

  spec was = old @versions
  spec current = (old self).current()
  spec earlier = was[..was.size - 1]
  spec opened = Version { key, from: effective, until: none }

  claim @last_loaded == effective
  claim @versions
    == if key == current.key {
      was
    } else if current.from < effective {
      earlier + [Version { ..current, until: effective }, opened]
    } else if earlier.last() is some(previous) and previous.key == key {
      was[..was.size - 2] + [Version { ..previous, until: none }]
    } else {
      earlier + [opened]
    }

  claim every date: Date {
    @key_on(date) == if date >= effective { some(key) } else { (old self).key_on(date) }
  }

  last = @versions.size - 1
  if key != @current().key {
    if @current().from < effective {
      @versions[last].until = effective
      @versions.push(Version { key, from: effective, until: none })
    } else if last > 0 and @versions[last - 1].key == key {
      // A change is taken back on its date, so the version before it carries on.
      @versions.truncate(last)
      @versions[last - 1].until = none
    } else {
      // Closing the current version on its first day would leave it covering none.
      @versions[last].key = key
    }
  }

  @last_loaded = effective
}
