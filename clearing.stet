// Lets a caller clear out the profiles that no version uses.

part of profiles

pub data Profile<Bands> { key: ProfileKey<Bands>, bands: Bands }

// Clears out each profile that no version of any customer has, and returns those in the order that
// they were listed. Their keys are never given to other bands. If a load or a correction brings the
// bands of one again, it's listed again with the same key.
pub fn Dimension.clear_unused_profiles(edit self) -> List<Profile<Bands>> {
  unused = @unused_among(@keys())
  cleared = unused.map(key => Profile { key, bands: @table.bands_by_key.at(key) })
  @table.clear(unused)
  cleared
}

// Returns those of the keys that no version has, in the same order.
fn Dimension.unused_among(self, keys: [ProfileKey<Bands>]) -> List<ProfileKey<Bands>> {
  var used = Set<ProfileKey<Bands>>()
  for _, history in @histories {
    for version in history.versions { used.add(version.key) }
  }

  keys.filter(key => not used.has(key))
}
