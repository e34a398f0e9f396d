// The shared profile table, which gives each combination of bands one key for good.

import idmap { Id, IdMap }

// A cleared profile can't be listed or looked up, but it keeps its place in both maps. So its key
// is never given to other bands, and its own bands get that key again if they come back.
//
// Frozen, since it's part of saving or reading a Dimension. See saving.stet.
pub type ProfileTable<Bands: Key + Copy + Owned> {
  pub readonly bands_by_key: IdMap<Bands>,
  keys_by_bands: Map<Bands, Id<Bands>>,
  pub readonly cleared: Set<Id<Bands>> = Set(),
}
  // Each lookup is the reverse of the other, so no two keys share a combination of bands.
  claim every bands, key in @keys_by_bands { @bands_by_key.get(key) == bands }
  claim every key: Id<Bands> {
    if @bands_by_key.get(key) is some(bands) { @keys_by_bands.get(bands) == key }
  }

  claim every key in @cleared { @bands_by_key.has(key) }

  // Key numbers count up from 0, and the next key will carry on from them.
  claim counts_from_zero(@bands_by_key) and next_number(@bands_by_key) == @bands_by_key.size()

// Frozen, since a saved type may call `Dimension.new`. See saving.stet.
pub fn ProfileTable.new() -> ProfileTable<Bands> {
  claim every key: Id<Bands> { result.bands_of(key) is none }

  ProfileTable { bands_by_key: IdMap.new(), keys_by_bands: Map() }
}

// Returns how many keys have been given out, cleared or not.
pub fn ProfileTable.size(self) -> Size { @bands_by_key.size() }

// Returns every key that isn't cleared, oldest first.
pub fn ProfileTable.keys(self) -> List<Id<Bands>> {
  @bands_by_key.ids().filter(key => not @cleared.has(key))
}

// Frozen, since it's part of saving or reading a Dimension. See saving.stet.
pub fn ProfileTable.bands_of(self, key: Id<Bands>) -> read Bands? {
  if @cleared.has(key) { return none }
  @bands_by_key.get(key)
}

pub fn ProfileTable.key_of(self, bands: Bands) -> Id<Bands>? {
  key = try @keys_by_bands.get(bands)
  if @cleared.has(key) { none } else { key }
}

// Returns the key of these bands, and adds or lists a profile for them if there isn't one.
pub fn ProfileTable.find_or_add(edit self, bands: Bands) -> Id<Bands> {
  claim @bands_of(result) == bands
  claim @keeps_keys_of(old self) and @reserves_keys_of(old self)
  claim every key: Id<Bands> { key == result or @bands_of(key) == (old self).bands_of(key) }
  claim if (old self).key_of(bands) is some(key) { result == key and identical(self, old self) }
  claim @bands_by_key.values == with_profile(old @bands_by_key.values, bands)

  if @keys_by_bands.get(bands) is some(key) {
    @cleared.swap_remove(key)
    return key
  }

  key = @bands_by_key.add(bands)

  // The next key can't reuse a slot, which is an id's low 32 bits, since each one is taken. An
  // importer proves this function again, and needs this step, as test/must_not_panic_loading.sh
  // shows.
  spec slot = next_number(@bands_by_key) % (1 << 32)
  prove if slot < @size() { @bands_by_key.id_at(slot).number() == slot }

  @keys_by_bands[bands] = key
  key
}

// Frozen, since it's part of saving or reading a Dimension. See saving.stet.
pub fn ProfileTable.clear(edit self, keys: [Id<Bands>]) {
  proved require every key in keys { @bands_by_key.has(key) }

  claim identical(@bands_by_key, old @bands_by_key)
  claim every key: Id<Bands> {
    @cleared.has(key) == ((old @cleared).has(key) or keys.has(key))
  }

  claim if keys.is_empty() { identical(self, old self) }

  @cleared.extend(keys)
}

// Returns the profiles with these bands at the end, unless they're there already.
pub spec fn with_profile<Bands: Exact + Equal>(profiles: [Bands], bands: Bands) -> [Bands] {
  if profiles.has(bands) { profiles } else { profiles + [bands] }
}

// Whether every key of the earlier table still means the same bands.
pub spec fn ProfileTable.keeps_keys_of(self, earlier: ProfileTable<Bands>) -> Bool {
  every key: Id<Bands> {
    if earlier.bands_of(key) is some(bands) { @bands_of(key) == bands }
  }
}

// Whether each profile that's listed was listed in the earlier table, or is one of the wanted ones.
pub spec fn ProfileTable.lists_only(self, earlier: ProfileTable<Bands>, wanted: [Bands]) -> Bool {
  every key: Id<Bands> {
    if @bands_of(key) is some(bands) { earlier.bands_of(key) == bands or wanted.has(bands) }
  }
}

// Whether every key that the earlier table gave out, cleared or not, is still for the same bands.
pub spec fn ProfileTable.reserves_keys_of(self, earlier: ProfileTable<Bands>) -> Bool {
  every key: Id<Bands> {
    if earlier.bands_by_key.get(key) is some(bands) { @bands_by_key.get(key) == bands }
  }
}

pub proof fn a_key_is_its_position<Bands: Key + Copy + Owned>(table: ProfileTable<Bands>) {
  claim every key: Id<Bands> { table.bands_by_key.has(key) == (key.number() < table.size()) }

  claim every key: Id<Bands> {
    if key.number() < table.size() {
      table.bands_by_key.get(key) == table.bands_by_key.values[Int(key.number())]
    }
  }
}

pub proof fn bands_are_distinct<Bands: Key + Copy + Owned>(table: ProfileTable<Bands>) {
  claim are_distinct(table.bands_by_key.values)
}

pub proof fn same_keys_are_listed<Bands: Key + Copy + Owned>(
  a: ProfileTable<Bands>,
  b: ProfileTable<Bands>,
) {
  require a.size() == b.size() and every key: Id<Bands> { a.cleared.has(key) == b.cleared.has(key) }

  claim a.keys() == b.keys()

  prove a.bands_by_key.ids() == b.bands_by_key.ids()

  filter_same(a.bands_by_key.ids(), key => not a.cleared.has(key), key => not b.cleared.has(key))
}

// Whether a table could hold these profiles.
pub spec fn is_table<Bands: Key + Copy + Owned>(profiles: IdMap<Bands>) -> Bool {
  counts_from_zero(profiles)
    and next_number(profiles) == profiles.size()
    and are_distinct(profiles.values)
}

pub spec fn are_distinct<Bands: Exact + Equal>(profiles: [Bands]) -> Bool {
  every j in 0..profiles.size {
    every i in 0..j { profiles[i] != profiles[j] }
  }
}

// Rebuilds a table from its profiles, or returns none if two of them have the same bands, or if
// their keys aren't the ones that a table gives out.
//
// Frozen, since it's part of saving or reading a Dimension. See saving.stet.
pub fn ProfileTable.restore(take bands_by_key: IdMap<Bands>) -> ProfileTable<Bands>? {
  claim if result is some(table) {
    identical(table.bands_by_key, old bands_by_key) and table.cleared.is_empty()
  }

  claim (result is not none) == is_table(old bands_by_key)

  // `marks.unmarked` has a check like this one, but skips it if no profile was saved as cleared.
  if not counts_from_zero(bands_by_key) or next_number(bands_by_key) != u64(bands_by_key.size()) {
    return none
  }

  var keys_by_bands = Map<Bands, Id<Bands>>()
  for at, key in bands_by_key.ids() {
    invariant every i in 0..at {
      keys_by_bands.get(bands_by_key.values[i]) == bands_by_key.id_at(i)
    }

    invariant every bands, found in keys_by_bands {
      bands_by_key.get(found) == bands and bands_by_key.position_of(found) < at
    }

    if keys_by_bands.put(bands_by_key.at(key), key) is not none { return none }
  }

  ProfileTable { bands_by_key, keys_by_bands }
}

// Frozen, since it's part of saving or reading a Dimension. See saving.stet.
pub fn counts_from_zero<Bands>(profiles: IdMap<Bands>) -> Bool {
  every at in 0..profiles.size() { profiles.id_at(at).number() == u64(at) }
}

// Frozen, since it's part of saving or reading a Dimension. See saving.stet.
data Offered { number: u64 }

// Returns the number of the key that the next profile would get. An IdMap shows that only to
// `add_by`, so this starts to add one to a copy.
//
// Frozen, since it's part of saving or reading a Dimension. See saving.stet.
pub fn next_number<Bands: Copy + Owned>(profiles: IdMap<Bands>) -> u64 {
  var trial = copy profiles
  added = trial.add_by(key => fail Offered { number: key.number() }) catch offered {
    return offered.number
  }

  added.number()
}
