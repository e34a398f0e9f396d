// Lets a Dimension be saved in any format, such as JSON, so that its keys outlast the program.
//
// The code that does this is frozen. When a program is released, `stet accept` records a copy of
// its saved types, and of all the code that saving and reading them calls. Each later build has to
// prove that the package still reads what that copy wrote. Stet can't do that for a Dimension
// unless the code is the same. So even a harmless edit, such as `b > a` for `a < b`, stops released
// programs building, with `old-bytes` errors that take minutes to appear.
//
// Each such declaration has a comment that begins "Frozen", here and in the other files. Leave its
// name, its module, its fields and its code as they are, and a type's `where` and claims too. If
// you need one to do something else, write a new function beside it. You may change comments, a
// function's claims and its proof steps, and move a declaration to another part of its module.
//
// A program also records any other call that its own `where` or `upgrade` makes. We promise that
// `Dimension.new` is safe to call there, so it's frozen too. An edit to any other, such as `load`,
// may cost such programs one command, so README.md has to name it. test/edited_calls.sh finds one.
// A program may save our other public types too, such as `Row`, so those have to read as they did.
//
// test/released/fd05ecd has one program's copy, and test/upgrading.sh checks that it still builds.

part of profiles

// What a Dimension is written as. `profiles` has the bands of cleared profiles too, though their
// keys don't find them.
//
// Frozen, since it's part of saving or reading a Dimension. See saving.stet.
pub data Saved<Customer, Bands: Copy + Owned> {
  profiles: idmap.IdMap<Bands>,
  customers: List<SavedCustomer<Customer, Bands>>,
}

// Frozen, since it's part of saving or reading a Dimension. See saving.stet.
pub data SavedCustomer<Customer, Bands> {
  customer: Customer,
  versions: List<Version<Bands>>,
  last_loaded: Date,
}

// Frozen, since it's part of saving or reading a Dimension. See saving.stet.
pub Dimension<Customer, Bands> is StandIn {
  rejection = "must list each profile once, numbered from 0, and each customer once, "
    + "with unbroken versions whose keys resolve"

  fn stand_in(self) -> Saved<Customer, Bands> {
    claim @is_saved_as(result) and result.is_sound()

    customers = @histories.map((customer, history) => {
      SavedCustomer { customer, versions: history.versions, last_loaded: history.last_loaded }
    })

    proof profile_table.a_key_is_its_position(@table)
    proof profile_table.bands_are_distinct(@table)
    prove are_sound(customers, @table.size())

    Saved { profiles: marks.marked(@table.bands_by_key, @table.cleared), customers }
  }

  fn from_stand_in(take saved: Saved<Customer, Bands>) -> Dimension<Customer, Bands>? {
    spec given = old saved

    claim (result is not none) == given.is_sound()
    claim if result is some(dimension) { dimension.is_read_from(given) }

    cleared = marks.cleared_keys(saved.profiles)
    table = try ProfileTable.restore(try marks.unmarked(saved.profiles))
    var dimension = try Dimension.restore(table, saved.customers)

    // The customers may be from before a clearing, as in README.md's way to undo a load. The
    // profiles that they use are then listed again.
    if not cleared.is_empty() { dimension.table.clear(dimension.unused_among(cleared)) }
    dimension
  }
}

// Links saved customers to a table, or returns none if they break a rule.
//
// Frozen, since it's part of saving or reading a Dimension. See saving.stet.
fn Dimension.restore(
  take table: ProfileTable<Bands>,
  customers: [SavedCustomer<Customer, Bands>],
) -> Dimension<Customer, Bands>? {
  proved require table.cleared.is_empty()

  claim (result is not none) == are_sound(customers, (old table).size())
  claim if result is some(dimension) {
    identical(dimension.table, old table) and are_read_from(dimension.histories, customers)
  }

  proof profile_table.a_key_is_its_position(table)

  var histories = Map<Customer, History<Bands>>()
  for at, entry in customers {
    invariant histories.keys() == customers[..at].map(done => done.customer)
    invariant every j in 0..at {
      every i in 0..j { customers[i].customer != customers[j].customer }
    }

    invariant every done in customers[..at] {
      every version in done.versions { version.key.number() < table.size() }
    }

    invariant every done in customers[..at] {
      histories.get(done.customer) is some(history)
        and history.is_read_from(done.versions)
        and history.last_loaded == done.last_loaded
    }

    if entry.versions.any(version => table.bands_of(version.key) is none) { return none }
    history = try History.restore(entry.versions, entry.last_loaded)
    if histories.put(entry.customer, history) is not none { return none }
  }

  Dimension { table, histories }
}

// Whether this release of the package, or an earlier one, could have saved these profiles and these
// customers.
spec fn Saved.is_sound<Customer: Key + Copy + Owned, Bands: Key + Copy + Owned>(self) -> Bool {
  marks.is_numbered(@profiles)
    and profile_table.are_distinct(@profiles.values)
    and are_sound(@customers, @profiles.size())
}

spec fn are_sound<Customer: Key + Copy + Owned, Bands: Key + Copy + Owned>(
  customers: [SavedCustomer<Customer, Bands>],
  key_count: Int,
) -> Bool {
  every at, entry in customers {
    history.is_history(entry.versions, entry.last_loaded)
      and (every version in entry.versions { version.key.number() < key_count })
      and every earlier in 0..at { customers[earlier].customer != entry.customer }
  }
}

// Whether the saved data has the same profiles, and the same customers with the same histories.
spec fn Dimension.is_saved_as(self, saved: Saved<Customer, Bands>) -> Bool {
  @profiles() == saved.profiles.values
    and (every key: ProfileKey<Bands> {
      @table.cleared.has(key) == marks.has_mark(saved.profiles, key)
    })
    and @customers() == saved.customers.map(entry => entry.customer)
    and every entry in saved.customers {
      @versions(entry.customer) == entry.versions
        and @last_loaded(entry.customer) == entry.last_loaded
    }
}

// The same, except that saved versions which cover no day have gone, and that a cleared profile is
// listed again if a version uses it.
spec fn Dimension.is_read_from(self, saved: Saved<Customer, Bands>) -> Bool {
  @profiles() == saved.profiles.values
    and (every key: ProfileKey<Bands> {
      @table.cleared.has(key) == (marks.has_mark(saved.profiles, key) and not @is_used(key))
    })
    and are_read_from(@histories, saved.customers)
}

spec fn are_read_from<Customer: Key + Copy + Owned, Bands: Key + Copy + Owned>(
  histories: Map<Customer, History<Bands>>,
  customers: [SavedCustomer<Customer, Bands>],
) -> Bool {
  histories.keys() == customers.map(entry => entry.customer) and every entry in customers {
    histories.get(entry.customer) is some(history)
      and history.is_read_from(entry.versions)
      and history.last_loaded == entry.last_loaded
  }
}

internal proof fn keys_that_resolve<Customer: Key + Copy + Owned, Bands: Key + Copy + Owned>(
  dimension: Dimension<Customer, Bands>,
  saved: Saved<Customer, Bands>,
) {
  require dimension.is_read_from(saved)

  claim every key: ProfileKey<Bands> {
    (dimension.bands_of(key) is not none)
      == (key.number() < saved.profiles.size()
        and (not marks.has_mark(saved.profiles, key) or dimension.is_used(key)))
  }

  profile_table.a_key_is_its_position(dimension.table)
}

// No version uses a profile that was saved as cleared, so the same ones are cleared when it's read.
internal proof fn reading_undoes_saving<Customer: Key + Copy + Owned, Bands: Key + Copy + Owned>(
  before: Dimension<Customer, Bands>,
  saved: Saved<Customer, Bands>,
  after: Dimension<Customer, Bands>,
) {
  require before.is_saved_as(saved) and after.is_read_from(saved)

  claim after.keys() == before.keys()
  claim every key: ProfileKey<Bands> { after.bands_of(key) == before.bands_of(key) }
  claim every customer: Customer {
    after.versions(customer) == before.versions(customer)
      and after.last_loaded(customer) == before.last_loaded(customer)
  }

  prove every entry in saved.customers { after.versions(entry.customer) == entry.versions }
  prove every customer: Customer {
    after.versions(customer) == before.versions(customer)
      and after.last_loaded(customer) == before.last_loaded(customer)
  }

  prove every _, history in after.histories {
    every version in history.versions { not before.table.cleared.has(version.key) }
  }

  prove every key: ProfileKey<Bands> {
    after.table.cleared.has(key) == before.table.cleared.has(key)
  }

  profile_table.a_key_is_its_position(before.table)
  profile_table.a_key_is_its_position(after.table)
  profile_table.same_keys_are_listed(after.table, before.table)
}
