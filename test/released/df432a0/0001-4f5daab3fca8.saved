// `stet accept` wrote this. Don't edit it (stet doc SCHEMAS).
stet 55
program src/main.stet

type ./src/main.Warehouse in bytes by std/format.Coded<std/bytes.Format<std/bytes.Anywhere>>
  sum -	0666c130013e3a2c7ce72b3ccf6d165c read
  step 1 e54bf1fb	-	c0475f65efecce97	new

copy from_deps/warehouse_profiles/history.stet	import
  import idmap { Id }
  import time { Date }

copy from_deps/warehouse_profiles/history.stet	Version
  pub data Version<Bands> { key: Id<Bands>, from: Date, until: Date? }

copy from_deps/warehouse_profiles/history.stet	History
  pub type History<Bands> {
    pub readonly versions: List<Version<Bands>>,

    pub readonly last_loaded: Date,
  } where versions.size > 0
    claim every i in 1..@versions.size { @versions[i].key != @versions[i - 1].key }
    claim @versions[@versions.size - 1].from <= @last_loaded

copy from_deps/warehouse_profiles/history.stet	History.new
  pub fn History.new(key: Id<Bands>, from: Date) -> History<Bands> {
    History { versions: [Version { key, from, until: none }], last_loaded: from }
  }

copy from_deps/warehouse_profiles/history.stet	History.current
  pub fn History.current(self) -> Version<Bands> { @versions[@versions.size - 1] }

copy from_deps/warehouse_profiles/history.stet	History.advance
  pub fn History.advance(edit self, key: Id<Bands>, effective: Date) {
    if key != @current().key {
      @versions[@versions.size - 1].until = effective
      @versions.push(Version { key, from: effective, until: none })
    }

    @last_loaded = effective
  }

copy from_deps/warehouse_profiles/history.stet	History.restore
  pub fn History.restore(versions: [Version<Bands>], last_loaded: Date) -> History<Bands>? {
    first = try versions.first()
    var history = History.new(first.key, first.from)
    for at, version in versions[1..] {
      if version.from < history.last_loaded { return none }
      history.advance(version.key, version.from)
    }

    if history.versions != versions or last_loaded < history.last_loaded { return none }
    History { ..history, last_loaded }
  }

copy from_deps/warehouse_profiles/profile_table.stet	import
  import idmap { Id, IdMap }

copy from_deps/warehouse_profiles/profile_table.stet	ProfileTable
  pub type ProfileTable<Bands: Key + Copy + Owned> {
    pub readonly bands_by_key: IdMap<Bands>,
    keys_by_bands: Map<Bands, Id<Bands>>,
  }
    claim every bands, key in @keys_by_bands { @bands_by_key.get(key) == bands }

    claim counts_from_zero(@bands_by_key) and next_number(@bands_by_key) == @bands_by_key.size()

copy from_deps/warehouse_profiles/profile_table.stet	ProfileTable.bands_of
  pub fn ProfileTable.bands_of(self, key: Id<Bands>) -> read Bands? { @bands_by_key.get(key) }

copy from_deps/warehouse_profiles/profile_table.stet	ProfileTable.restore
  pub fn ProfileTable.restore(take bands_by_key: IdMap<Bands>) -> ProfileTable<Bands>? {
    if not counts_from_zero(bands_by_key) or next_number(bands_by_key) != u64(bands_by_key.size()) {
      return none
    }

    var keys_by_bands = Map<Bands, Id<Bands>>()
    for at, key in bands_by_key.ids() {
      if keys_by_bands.put(bands_by_key.at(key), key) is not none { return none }
    }

    ProfileTable { bands_by_key, keys_by_bands }
  }

copy from_deps/warehouse_profiles/profile_table.stet	counts_from_zero
  fn counts_from_zero<Bands>(profiles: IdMap<Bands>) -> Bool {
    every at in 0..profiles.size() { profiles.id_at(at).number() == u64(at) }
  }

copy from_deps/warehouse_profiles/profile_table.stet	next_number
  pub fn next_number<Bands: Copy + Owned>(profiles: IdMap<Bands>) -> u64 {
    var trial = copy profiles
    peek_number(edit trial)
  }

copy from_deps/warehouse_profiles/profile_table.stet	Offered
  data Offered { number: u64 }

copy from_deps/warehouse_profiles/profile_table.stet	peek_number
  fn peek_number<Bands>(edit profiles: IdMap<Bands>) -> u64 {
    added = profiles.add_by(key => fail Offered { number: key.number() }) catch offered {
      return offered.number
    }

    added.number()
  }

copy from_deps/warehouse_profiles/profiles.stet	import
  import idmap
  import time { Date }
  import ./history { History }
  import ./profile_table { ProfileTable }

copy from_deps/warehouse_profiles/profiles.stet	Version
  pub type Version<Bands> = history.Version<Bands>

copy from_deps/warehouse_profiles/profiles.stet	Dimension
  pub type Dimension<Customer: Key + Copy + Owned, Bands: Key + Copy + Owned> {
    table: ProfileTable<Bands>,
    histories: Map<Customer, History<Bands>>,
  }
    claim every _, history in @histories {
      every version in history.versions { @table.bands_of(version.key) is not none }
    }

copy from_deps/warehouse_profiles/profiles.stet	Saved
  pub data Saved<Customer, Bands: Copy + Owned> {
    profiles: idmap.IdMap<Bands>,
    customers: List<SavedCustomer<Customer, Bands>>,
  }

copy from_deps/warehouse_profiles/profiles.stet	SavedCustomer
  pub data SavedCustomer<Customer, Bands> {
    customer: Customer,
    versions: List<Version<Bands>>,
    last_loaded: Date,
  }

copy from_deps/warehouse_profiles/profiles.stet	Dimension is StandIn
  pub Dimension<Customer, Bands> is StandIn {
    rejection = "must list each profile once, numbered from 0, and each customer once, "
      + "with unbroken versions whose keys resolve"

    fn stand_in(self) -> Saved<Customer, Bands> {
      customers = @histories.map((customer, history) => {
        SavedCustomer { customer, versions: history.versions, last_loaded: history.last_loaded }
      })

      Saved { profiles: @table.bands_by_key, customers }
    }

    fn from_stand_in(take saved: Saved<Customer, Bands>) -> Dimension<Customer, Bands>? {
      table = try ProfileTable.restore(saved.profiles)
      var histories = Map<Customer, History<Bands>>()
      for at, entry in saved.customers {
        if entry.versions.any(version => table.bands_of(version.key) is none) { return none }
        history = try History.restore(entry.versions, entry.last_loaded)
        if histories.put(entry.customer, history) is not none { return none }
      }

      Dimension { table, histories }
    }
  }

copy src/main.stet	import
  import bytes { Bytes }
  import ../from_deps/warehouse_profiles/profiles { Dimension }

copy src/main.stet	Warehouse
  data Warehouse is Bytes { dimension: Dimension<Text, Text> }
