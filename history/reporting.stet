// Which days of a history get another key, for the reports of the calls that change the past.

part of history

// A stretch of days on which `correct`, `load_late` or `redate` changed a customer's key. It runs
// from `from` up to, but not including, `until`, which is none if it's open. `old_key` is none if
// they had no version then.
pub data KeyChange<Customer, Bands> {
  customer: Customer,
  from: Date,
  until: Date?,
  old_key: Id<Bands>?,
  new_key: Id<Bands>,
}

pub fn KeyChange.covers(self, date: Date) -> Bool {
  Version { key: @new_key, from: @from, until: @until }.covers(date)
}

// Returns the stretches of a period on which this history doesn't have the new key, in date order.
// Neighbouring versions have different keys, so no two of these could be joined.
pub fn History.changes<Bands, Customer: Copy>(
  self,
  customer: Customer,
  new_key: Id<Bands>,
  from: Date,
  until: Date?,
) -> List<KeyChange<Customer, Bands>> {
  proved require until is not some(end) or from < end

  claim every change in result {
    change.customer == customer
      and change.new_key == new_key
      and @is_changed_by(change, from, until)
  }

  claim every date: Date {
    if is_within(date, from, until) and @key_on(date) != new_key {
      any change in result { change.covers(date) }
    }
  }

  claim every later in 0..result.size {
    every earlier in 0..later { result[earlier].comes_before(result[later]) }
  }

  var changes = List<KeyChange<Customer, Bands>>()
  if from < @versions[0].from {
    end = earlier_end(until, @versions[0].from)
    changes.push(KeyChange { customer, from, until: end, old_key: none, new_key })
  }

  started = @versions.partition_point(version => version.from <= from)
  for at in max(started - 1, 0)..@versions.size {
    invariant every change in changes {
      change.customer == customer
        and change.new_key == new_key
        and @is_changed_by(change, from, until)
    }

    invariant every date: Date {
      if is_within(date, from, until)
          and @key_on(date) != new_key
          and (at == @versions.size or date < @versions[at].from) {
        any change in changes { change.covers(date) }
      }
    }

    // The changes so far are in order, and the next one will come after them all.
    invariant every later in 0..changes.size {
      every earlier in 0..later { changes[earlier].comes_before(changes[later]) }
    }

    invariant at == @versions.size or every change in changes {
      change.until is some(end)
        and (end < @versions[at].from
          or (end == @versions[at].from and change.old_key != @versions[at].key))
    }

    version = @versions[at]
    if until is some(end) and end <= version.from { break }
    if version.key == new_key { continue }
    changes.push(KeyChange {
      customer,
      from: max(from, version.from),
      until: earlier_end(until, version.until),
      old_key: version.key,
      new_key,
    })
  }

  changes
}

// Whether the change covers some of the period's days and no others, on all of which this history
// has its old key and not its new one.
pub spec fn History.is_changed_by<Bands, Customer>(
  self,
  change: KeyChange<Customer, Bands>,
  from: Date,
  until: Date?,
) -> Bool {
  change.covers(change.from) and change.old_key != change.new_key and every date: Date {
    if change.covers(date) {
      is_within(date, from, until) and @key_on(date) == change.old_key
    }
  }
}

// Whether this ends by the day that the other starts, and the two couldn't be one stretch.
pub spec fn KeyChange.comes_before(self, other: KeyChange<Customer, Bands>) -> Bool {
  @until is some(end) and (end < other.from or (end == other.from and @old_key != other.old_key))
}

// An end of none never comes.
fn earlier_end(a: Date?, b: Date?) -> Date? {
  if a is some(first) and b is some(second) { min(first, second) } else { a else b }
}
