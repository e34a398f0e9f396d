// Marks the cleared profiles in saved data.
//
// Importers build a `Saved` and take it apart field by field, so a new field would break their code
// or be dropped by it. Instead, a cleared profile is removed from the saved IdMap and added again.
// That leaves its bands at the same position, under an id that isn't its key.

import idmap { Id, IdMap }
import ./profile_table { counts_from_zero, next_number }

// What an IdMap adds to an id's number when it uses that id's slot again.
const mark = 1 << 32

// Returns the profiles as they're saved.
pub fn marked<Bands: Copy + Owned>(
  profiles: IdMap<Bands>,
  cleared: Set<Id<Bands>>,
) -> IdMap<Bands> {
  if cleared.is_empty() { return profiles }

  var saved = IdMap<Bands>.new()
  for at, bands in profiles.values { push(edit saved, bands, cleared.has(profiles.id_at(at))) }
  saved
}

// Returns saved profiles under their own keys, or none if `marked` couldn't have given their ids.
pub fn unmarked<Bands: Copy + Owned>(take saved: IdMap<Bands>) -> IdMap<Bands>? {
  if counts_from_zero(saved) { return saved }
  if not has_sound_ids(saved) or next_number(saved) != u64(saved.size()) { return none }

  var profiles = IdMap<Bands>.new()
  for bands in saved.values { push(edit profiles, bands, false) }
  profiles
}

// Returns the keys of the profiles that were saved as cleared.
pub fn cleared_keys<Bands>(saved: IdMap<Bands>) -> List<Id<Bands>> {
  List
    .filled_by(saved.size(), at => Id<Bands>.from_number(u64(at)))
    .filter(key => not saved.has(key))
}

fn has_sound_ids<Bands>(saved: IdMap<Bands>) -> Bool {
  every at in 0..saved.size() {
    saved.id_at(at).number() == u64(at) or saved.id_at(at).number() == u64(at + mark)
  }
}

fn push<Bands: Copy + Owned>(edit saved: IdMap<Bands>, bands: Bands, is_cleared: Bool) {
  key = saved.add(bands)
  if is_cleared {
    _ = saved.remove(key)
    _ = saved.add(bands)
  }
}
