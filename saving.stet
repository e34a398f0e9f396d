// Lets a Dimension be saved in any format, such as JSON, so that its keys outlast the program.

part of profiles

// What a Dimension is written as. `profiles` has the bands of cleared profiles too, though their
// keys don't find them.
pub data Saved<Customer, Bands: Copy + Owned> {
  profiles: idmap.IdMap<Bands>,
  customers: List<SavedCustomer<Customer, Bands>>,
}

pub data SavedCustomer<Customer, Bands> {
  customer: Customer,
  versions: List<Version<Bands>>,
  last_loaded: Date,
}

pub Dimension<Customer, Bands> is StandIn {
  rejection = "must list each profile once, numbered from 0, and each customer once, "
    + "with unbroken versions whose keys resolve"

  fn stand_in(self) -> Saved<Customer, Bands> {
    claim @is_saved_as(result) and result.is_sound()

    customers = @histories.map((customer, history) => {
      SavedCustomer { customer, versions: history.versions, last_loaded: history.last_loaded }
    })

    Saved { profiles: marks.marked(@table.bands_by_key, @table.cleared), customers }
  }

  fn from_stand_in(take saved: Saved<Customer, Bands>) -> Dimension<Customer, Bands>? {
    spec given = old saved

    claim (result is not none) == given.is_sound()
    claim if result is some(dimension) { dimension.is_read_from(given) }

    cleared = marks.cleared_keys(saved.profiles)
    table = try ProfileTable.restore(try marks.unmarked(saved.profiles))
    var histories = Map<Customer, History<Bands>>()
    for at, entry in saved.customers {
      invariant histories.keys() == given.customers[..at].map(done => done.customer)
      invariant every j in 0..at {
        every i in 0..j { given.customers[i].customer != given.customers[j].customer }
      }

      invariant every done in given.customers[..at] {
        histories.get(done.customer) is some(history)
          and history.is_read_from(done.versions)
          and history.last_loaded == done.last_loaded
      }

      if entry.versions.any(version => table.bands_of(version.key) is none) { return none }
      history = try History.restore(entry.versions, entry.last_loaded)
      if histories.put(entry.customer, history) is not none { return none }
    }

    // The customers may be from before a clearing, as in README.md's way to undo a load. The
    // profiles that they use are then listed again.
    var dimension = Dimension { table, histories }
    if not cleared.is_empty() { dimension.table.clear(dimension.unused_among(cleared)) }
    dimension
  }
}

// Whether this release of the package, or an earlier one, could have saved this.
spec fn Saved.is_sound<Customer: Key + Copy + Owned, Bands: Key + Copy + Owned>(self) -> Bool {
  profile_table.is_table(@profiles) and every at, entry in @customers {
    history.is_history(entry.versions, entry.last_loaded)
      and (every version in entry.versions { @profiles.has(version.key) })
      and every earlier in 0..at { @customers[earlier].customer != entry.customer }
  }
}

// Whether the saved data has the same profiles, and the same customers with the same histories.
spec fn Dimension.is_saved_as(self, saved: Saved<Customer, Bands>) -> Bool {
  identical(@table.bands_by_key, saved.profiles)
    and @customers() == saved.customers.map(entry => entry.customer)
    and every entry in saved.customers {
      @versions(entry.customer) == entry.versions
        and @last_loaded(entry.customer) == entry.last_loaded
    }
}

// The same, except that saved versions which cover no day have gone.
spec fn Dimension.is_read_from(self, saved: Saved<Customer, Bands>) -> Bool {
  identical(@table.bands_by_key, saved.profiles)
    and @customers() == saved.customers.map(entry => entry.customer)
    and every entry in saved.customers {
      @histories.get(entry.customer) is some(history)
        and history.is_read_from(entry.versions)
        and history.last_loaded == entry.last_loaded
    }
}
