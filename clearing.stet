// Lets a caller clear out the profiles that no version uses.

part of profiles

pub data Profile<Bands> { key: ProfileKey<Bands>, bands: Bands }

// Clears out each profile that no version of any customer has, and returns those in the order that
// they were listed. Their keys are never given to other bands. If a later call's rows bring the
// bands of one again, it's listed again with the same key.
pub fn Dimension.clear_unused_profiles(edit self) -> List<Profile<Bands>> {
  claim every key: ProfileKey<Bands> {
    result.any(profile => profile.key == key)
      == ((old self).bands_of(key) is not none and not (old self).is_used(key))
  }

  claim are_in_order(result.map(profile => profile.key))

  prove are_in_order(@keys())
  unused = @unused_among(@keys())
  cleared = @profiles_of(unused)
  @table.clear(unused)
  cleared
}

// Every key resolves, so none is skipped. This doesn't use `IdMap.at`, since an importer under
// `must not panic` can't rule out its guard.
fn Dimension.profiles_of(self, keys: [ProfileKey<Bands>]) -> List<Profile<Bands>> {
  proved require every key in keys { @bands_of(key) is not none }

  claim result.map(profile => profile.key) == keys
  claim every profile in result { @bands_of(profile.key) == profile.bands }

  keys.filter_map(key => Profile { key, bands: copy try @bands_of(key) })
}

// Returns those of the keys that no version has, in the same order.
//
// Frozen, since it's part of saving or reading a Dimension. See saving.stet.
fn Dimension.unused_among(self, keys: [ProfileKey<Bands>]) -> List<ProfileKey<Bands>> {
  claim every key: ProfileKey<Bands> { result.has(key) == (keys.has(key) and not @is_used(key)) }
  claim if are_in_order(keys) { are_in_order(result) }

  used = @used_keys()
  keys.filter(key => not used.has(key))
}

// Frozen, since it's part of saving or reading a Dimension. See saving.stet.
fn Dimension.used_keys(self) -> Set<ProfileKey<Bands>> {
  claim every key: ProfileKey<Bands> { result.has(key) == @is_used(key) }

  var used = Set<ProfileKey<Bands>>()
  for _, history in @histories {
    invariant every key in used { @is_used(key) }
    invariant every customer, done in @histories {
      _rest.has(customer) or every version in done.versions { used.has(version.key) }
    }

    used.extend(history.versions.map(version => version.key))
  }

  used
}

// The claims above are written in terms of these definitions.

// Whether any version of any customer has this key.
internal spec fn Dimension.is_used(self, key: ProfileKey<Bands>) -> Bool {
  any _, history in @histories {
    any version in history.versions { version.key == key }
  }
}

spec fn are_in_order<Bands>(keys: [ProfileKey<Bands>]) -> Bool {
  every later in 0..keys.size {
    every earlier in 0..later { keys[earlier].number() < keys[later].number() }
  }
}
