// The shared profile table, which gives each combination of bands one key for good.

import idmap { Id, IdMap }

// Profiles are only ever added, so a key that has been given out always resolves.
pub type ProfileTable<Bands: Key + Copy + Owned> {
  pub readonly bands_by_key: IdMap<Bands>,
  keys_by_bands: Map<Bands, Id<Bands>>,
}
  // Each lookup is the reverse of the other, so no two keys share a combination of bands.
  claim every bands, key in @keys_by_bands { @bands_by_key.get(key) == bands }
  claim every key: Id<Bands> {
    if @bands_by_key.get(key) is some(bands) { @keys_by_bands.get(bands) == key }
  }

pub fn ProfileTable.new() -> ProfileTable<Bands> {
  claim every key: Id<Bands> { result.bands_of(key) is none }

  ProfileTable { bands_by_key: IdMap.new(), keys_by_bands: Map() }
}

pub fn ProfileTable.size(self) -> Size { @bands_by_key.size() }

// Returns every key, oldest first.
pub fn ProfileTable.keys(self) -> List<Id<Bands>> { @bands_by_key.ids() }

pub fn ProfileTable.bands_of(self, key: Id<Bands>) -> read Bands? { @bands_by_key.get(key) }

pub fn ProfileTable.key_of(self, bands: Bands) -> Id<Bands>? { try @keys_by_bands.get(bands) }

// Returns the key of these bands, and adds a profile for them if there isn't one.
pub fn ProfileTable.find_or_add(edit self, bands: Bands) -> Id<Bands> {
  claim @bands_of(result) == bands
  claim @keeps_keys_of(old self)
  claim if (old self).key_of(bands) is some(key) { result == key and identical(self, old self) }

  if @key_of(bands) is some(key) { return key }
  key = @bands_by_key.add(bands)
  @keys_by_bands[bands] = key
  key
}

// Whether every key of the earlier table still means the same bands.
pub spec fn ProfileTable.keeps_keys_of(self, earlier: ProfileTable<Bands>) -> Bool {
  every key: Id<Bands> {
    if earlier.bands_of(key) is some(bands) { @bands_of(key) == bands }
  }
}

// Rebuilds a table from its profiles, or returns none if two of them have the same bands.
pub fn ProfileTable.restore(take bands_by_key: IdMap<Bands>) -> ProfileTable<Bands>? {
  claim if result is some(table) { identical(table.bands_by_key, old bands_by_key) }

  var keys_by_bands = Map<Bands, Id<Bands>>()
  for key in bands_by_key.ids() {
    if keys_by_bands.put(bands_by_key.at(key), key) is not none { return none }
  }

  ProfileTable { bands_by_key, keys_by_bands }
}
