// `stet accept` wrote this. Don't edit it (stet doc SCHEMAS).
stet 55
program src/main.stet

type ./src/main.Warehouse in bytes by std/format.Coded<std/bytes.Format<std/bytes.Anywhere>>
  sum -	84e885360060d9102b8864809f4a2154 read
  step 1 e54bf1fb	-	c0475f65efecce97	new

copy from_deps/warehouse_profiles/history.stet	import
  import idmap { Id }
  import time { Date }

copy from_deps/warehouse_profiles/history.stet	Version
  pub data Version<Bands> { key: Id<Bands>, from: Date, until: Date? }

copy from_deps/warehouse_profiles/history.stet	History
  pub type History<Bands> {
    pub readonly versions: List<Version<Bands>>,

    pub readonly last_loaded: Date,
  } where versions.size > 0
    claim every i in 1..@versions.size { @versions[i].key != @versions[i - 1].key }
    claim @versions[@versions.size - 1].from <= @last_loaded

copy from_deps/warehouse_profiles/history.stet	History.new
  pub fn History.new(key: Id<Bands>, from: Date) -> History<Bands> {
    History { versions: [Version { key, from, until: none }], last_loaded: from }
  }

copy from_deps/warehouse_profiles/history.stet	History.current
  pub fn History.current(self) -> Version<Bands> { @versions[@versions.size - 1] }

copy from_deps/warehouse_profiles/history.stet	History.advance
  pub fn History.advance(edit self, key: Id<Bands>, effective: Date) {
    last = @versions.size - 1
    if key != @current().key {
      if @current().from < effective {
        @versions[last].until = effective
        @versions.push(Version { key, from: effective, until: none })
      } else if last > 0 and @versions[last - 1].key == key {
        @versions.truncate(last)
        @versions[last - 1].until = none
      } else {
        @versions[last].key = key
      }
    }

    @last_loaded = effective
  }

copy from_deps/warehouse_profiles/history.stet	History.restore
  pub fn History.restore(versions: [Version<Bands>], last_loaded: Date) -> History<Bands>? {
    first = try versions.first()
    var history = History.new(first.key, first.from)
    for at, version in versions[1..] {
      previous = versions[at]
      if previous.until != version.from or version.from < previous.from { return none }
      if version.key == previous.key { return none }
      history.advance(version.key, version.from)
    }

    if versions[versions.size - 1].until is not none or last_loaded < history.last_loaded {
      return none
    }

    History { ..history, last_loaded }
  }

copy from_deps/warehouse_profiles/marks.stet	import
  import idmap { Id, IdMap }
  import ./profile_table { counts_from_zero, next_number }

copy from_deps/warehouse_profiles/marks.stet	mark
  const mark = 1 << 32

copy from_deps/warehouse_profiles/marks.stet	marked
  pub fn marked<Bands: Copy + Owned>(
    profiles: IdMap<Bands>,
    cleared: Set<Id<Bands>>,
  ) -> IdMap<Bands> {
    if cleared.is_empty() { return profiles }

    var saved = IdMap<Bands>.new()
    for at, bands in profiles.values { push(edit saved, bands, cleared.has(profiles.id_at(at))) }

    saved
  }

copy from_deps/warehouse_profiles/marks.stet	unmarked
  pub fn unmarked<Bands: Copy + Owned>(take saved: IdMap<Bands>) -> IdMap<Bands>? {
    if counts_from_zero(saved) { return saved }
    if not has_sound_ids(saved) or next_number(saved) != u64(saved.size()) { return none }

    var profiles = IdMap<Bands>.new()
    for at, bands in saved.values { push(edit profiles, bands, false) }

    profiles
  }

copy from_deps/warehouse_profiles/marks.stet	cleared_keys
  pub fn cleared_keys<Bands>(saved: IdMap<Bands>) -> List<Id<Bands>> {
    List
      .filled_by(saved.size(), at => Id<Bands>.from_number(u64(at)))
      .filter(key => has_mark(saved, key))
  }

copy from_deps/warehouse_profiles/marks.stet	has_mark
  pub fn has_mark<Bands>(saved: IdMap<Bands>, key: Id<Bands>) -> Bool {
    key.number() < u64(saved.size()) and saved.id_at(Int(key.number())) != key
  }

copy from_deps/warehouse_profiles/marks.stet	has_sound_ids
  fn has_sound_ids<Bands>(saved: IdMap<Bands>) -> Bool {
    every at in 0..saved.size() {
      saved.id_at(at).number() == u64(at) or saved.id_at(at).number() == u64(at + mark)
    }
  }

copy from_deps/warehouse_profiles/marks.stet	push
  fn push<Bands: Copy + Owned>(edit saved: IdMap<Bands>, bands: Bands, is_cleared: Bool) {
    key = saved.add(bands)
    if is_cleared {
      _ = saved.remove(key)
      _ = saved.add(bands)
    }
  }

copy from_deps/warehouse_profiles/profile_table.stet	import
  import idmap { Id, IdMap }

copy from_deps/warehouse_profiles/profile_table.stet	ProfileTable
  pub type ProfileTable<Bands: Key + Copy + Owned> {
    pub readonly bands_by_key: IdMap<Bands>,
    keys_by_bands: Map<Bands, Id<Bands>>,
    pub readonly cleared: Set<Id<Bands>> = Set(),
  }
    claim every bands, key in @keys_by_bands { @bands_by_key.get(key) == bands }

    claim every key in @cleared { @bands_by_key.has(key) }

    claim counts_from_zero(@bands_by_key) and next_number(@bands_by_key) == @bands_by_key.size()

copy from_deps/warehouse_profiles/profile_table.stet	ProfileTable.bands_of
  pub fn ProfileTable.bands_of(self, key: Id<Bands>) -> read Bands? {
    if @cleared.has(key) { return none }
    @bands_by_key.get(key)
  }

copy from_deps/warehouse_profiles/profile_table.stet	ProfileTable.clear
  pub fn ProfileTable.clear(edit self, keys: [Id<Bands>]) { @cleared.extend(keys) }

copy from_deps/warehouse_profiles/profile_table.stet	ProfileTable.restore
  pub fn ProfileTable.restore(take bands_by_key: IdMap<Bands>) -> ProfileTable<Bands>? {
    if not counts_from_zero(bands_by_key) or next_number(bands_by_key) != u64(bands_by_key.size()) {
      return none
    }

    var keys_by_bands = Map<Bands, Id<Bands>>()
    for at, key in bands_by_key.ids() {
      if keys_by_bands.put(bands_by_key.at(key), key) is not none { return none }
    }

    ProfileTable { bands_by_key, keys_by_bands }
  }

copy from_deps/warehouse_profiles/profile_table.stet	counts_from_zero
  pub fn counts_from_zero<Bands>(profiles: IdMap<Bands>) -> Bool {
    every at in 0..profiles.size() { profiles.id_at(at).number() == u64(at) }
  }

copy from_deps/warehouse_profiles/profile_table.stet	Offered
  data Offered { number: u64 }

copy from_deps/warehouse_profiles/profile_table.stet	next_number
  pub fn next_number<Bands: Copy + Owned>(profiles: IdMap<Bands>) -> u64 {
    var trial = copy profiles
    added = trial.add_by(key => fail Offered { number: key.number() }) catch offered {
      return offered.number
    }

    added.number()
  }

copy from_deps/warehouse_profiles/profiles.stet	import
  import idmap
  import time { Date }
  import ./history { History }
  import ./marks
  import ./profile_table { ProfileTable }

copy from_deps/warehouse_profiles/profiles.stet	Dimension.unused_among
  fn Dimension.unused_among(self, keys: [ProfileKey<Bands>]) -> List<ProfileKey<Bands>> {
    used = @used_keys()
    keys.filter(key => not used.has(key))
  }

copy from_deps/warehouse_profiles/profiles.stet	Dimension.used_keys
  fn Dimension.used_keys(self) -> Set<ProfileKey<Bands>> {
    var used = Set<ProfileKey<Bands>>()
    for _, history in @histories { used.extend(history.versions.map(version => version.key)) }

    used
  }

copy from_deps/warehouse_profiles/profiles.stet	ProfileKey
  pub type ProfileKey<Bands> = idmap.Id<Bands>

copy from_deps/warehouse_profiles/profiles.stet	Version
  pub type Version<Bands> = history.Version<Bands>

copy from_deps/warehouse_profiles/profiles.stet	Dimension
  pub type Dimension<Customer: Key + Copy + Owned, Bands: Key + Copy + Owned> {
    table: ProfileTable<Bands>,
    histories: Map<Customer, History<Bands>>,
  }
    claim every _, history in @histories {
      every version in history.versions { @table.bands_of(version.key) is not none }
    }

copy from_deps/warehouse_profiles/profiles.stet	Saved
  pub data Saved<Customer, Bands: Copy + Owned> {
    profiles: idmap.IdMap<Bands>,
    customers: List<SavedCustomer<Customer, Bands>>,
  }

copy from_deps/warehouse_profiles/profiles.stet	SavedCustomer
  pub data SavedCustomer<Customer, Bands> {
    customer: Customer,
    versions: List<Version<Bands>>,
    last_loaded: Date,
  }

copy from_deps/warehouse_profiles/profiles.stet	Dimension is StandIn
  pub Dimension<Customer, Bands> is StandIn {
    rejection = "must list each profile once, numbered from 0, and each customer once, "
      + "with unbroken versions whose keys resolve"

    fn stand_in(self) -> Saved<Customer, Bands> {
      customers = @histories.map((customer, history) => {
        SavedCustomer { customer, versions: history.versions, last_loaded: history.last_loaded }
      })

      Saved { profiles: marks.marked(@table.bands_by_key, @table.cleared), customers }
    }

    fn from_stand_in(take saved: Saved<Customer, Bands>) -> Dimension<Customer, Bands>? {
      cleared = marks.cleared_keys(saved.profiles)
      table = try ProfileTable.restore(try marks.unmarked(saved.profiles))
      var dimension = try Dimension.restore(table, saved.customers)

      if not cleared.is_empty() { dimension.table.clear(dimension.unused_among(cleared)) }
      dimension
    }
  }

copy from_deps/warehouse_profiles/profiles.stet	Dimension.restore
  fn Dimension.restore(
    take table: ProfileTable<Bands>,
    customers: [SavedCustomer<Customer, Bands>],
  ) -> Dimension<Customer, Bands>? {
    var histories = Map<Customer, History<Bands>>()
    for at, entry in customers {
      if entry.versions.any(version => table.bands_of(version.key) is none) { return none }
      history = try History.restore(entry.versions, entry.last_loaded)
      if histories.put(entry.customer, history) is not none { return none }
    }

    Dimension { table, histories }
  }

copy src/main.stet	import
  import bytes { Bytes }
  import ../from_deps/warehouse_profiles/profiles { Dimension }

copy src/main.stet	Warehouse
  data Warehouse is Bytes { dimension: Dimension<Text, Text> }
