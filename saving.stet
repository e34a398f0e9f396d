// Lets a Dimension be saved in any format, such as JSON, so that its keys outlast the program.

part of profiles

// What a Dimension is written as.
pub data Saved<Customer, Bands: Copy + Owned> {
  profiles: idmap.IdMap<Bands>,
  customers: List<SavedCustomer<Customer, Bands>>,
}

pub data SavedCustomer<Customer, Bands> {
  customer: Customer,
  versions: List<Version<Bands>>,
  last_loaded: Date,
}

pub Dimension<Customer, Bands> is StandIn {
  rejection = "must list each profile once, numbered from 0, and each customer once, "
    + "with unbroken versions whose keys resolve"

  fn stand_in(self) -> Saved<Customer, Bands> {
    customers = @histories.map((customer, history) => {
      SavedCustomer { customer, versions: history.versions, last_loaded: history.last_loaded }
    })

    Saved { profiles: @table.bands_by_key, customers }
  }

  fn from_stand_in(take saved: Saved<Customer, Bands>) -> Dimension<Customer, Bands>? {
    table = try ProfileTable.restore(saved.profiles)
    var histories = Map<Customer, History<Bands>>()
    for entry in saved.customers {
      if entry.versions.any(version => table.bands_of(version.key) is none) { return none }
      history = try History.restore(entry.versions, entry.last_loaded)
      if histories.put(entry.customer, history) is not none { return none }
    }

    Dimension { table, histories }
  }
}
