// Marks the cleared profiles in saved data.
//
// Importers build a `Saved` and take it apart field by field, so a new field would break their code
// or be dropped by it. Instead, a cleared profile is removed from the saved IdMap and added again.
// That leaves its bands at the same position, under an id that isn't its key.

import idmap { Id, IdMap }
import ./profile_table { counts_from_zero, next_number }

// What an IdMap adds to an id's number when it uses that id's slot again.
//
// Frozen, since it's part of saving or reading a Dimension. See saving.stet.
const mark = 1 << 32

// Returns the profiles as they're saved.
//
// Frozen, since it's part of saving or reading a Dimension. See saving.stet.
pub fn marked<Bands: Copy + Owned>(
  profiles: IdMap<Bands>,
  cleared: Set<Id<Bands>>,
) -> IdMap<Bands> {
  proved require counts_from_zero(profiles) and next_number(profiles) == profiles.size()

  claim result.values == profiles.values and is_numbered(result)
  claim every key: Id<Bands> {
    has_mark(result, key) == (profiles.has(key) and cleared.has(key))
  }

  if cleared.is_empty() { return profiles }

  var saved = IdMap<Bands>.new()
  for at, bands in profiles.values {
    invariant saved.values == profiles.values[..at] and is_numbered(saved)
    invariant every done in 0..at {
      saved.id_at(done).number()
        == if cleared.has(profiles.id_at(done)) { done + mark } else { done }
    }

    push(edit saved, bands, cleared.has(profiles.id_at(at)))
  }

  saved
}

// Returns saved profiles under their own keys, or none if `marked` couldn't have given their ids.
//
// Frozen, since it's part of saving or reading a Dimension. See saving.stet.
pub fn unmarked<Bands: Copy + Owned>(take saved: IdMap<Bands>) -> IdMap<Bands>? {
  claim (result is some(profiles) and next_number(profiles) == profiles.size())
    == is_numbered(old saved)
  claim if result is some(profiles) {
    profiles.values == (old saved).values and counts_from_zero(profiles)
  }

  // ProfileTable.restore checks the numbering too, and both checks are needed. That one covers data
  // with no marks, which is returned as it is. This one covers the rest, whose ids are lost below.
  if counts_from_zero(saved) { return saved }
  if not has_sound_ids(saved) or next_number(saved) != u64(saved.size()) { return none }

  var profiles = IdMap<Bands>.new()
  for at, bands in saved.values {
    invariant profiles.values == saved.values[..at]
      and is_numbered(profiles)
      and counts_from_zero(profiles)

    push(edit profiles, bands, false)
  }

  profiles
}

// Returns the keys of the profiles that were saved as cleared.
//
// Frozen, since it's part of saving or reading a Dimension. See saving.stet.
pub fn cleared_keys<Bands>(saved: IdMap<Bands>) -> List<Id<Bands>> {
  claim every key: Id<Bands> { result.has(key) == has_mark(saved, key) }

  List
    .filled_by(saved.size(), at => Id<Bands>.from_number(u64(at)))
    .filter(key => has_mark(saved, key))
}

// Whether this key's profile is saved under another id.
//
// Frozen, since it's part of saving or reading a Dimension. See saving.stet.
pub fn has_mark<Bands>(saved: IdMap<Bands>, key: Id<Bands>) -> Bool {
  key.number() < u64(saved.size()) and saved.id_at(Int(key.number())) != key
}

// Whether each id is its position, marked or not, and no profile is missing.
pub spec fn is_numbered<Bands: Copy + Owned>(saved: IdMap<Bands>) -> Bool {
  has_sound_ids(saved) and next_number(saved) == saved.size()
}

// Frozen, since it's part of saving or reading a Dimension. See saving.stet.
fn has_sound_ids<Bands>(saved: IdMap<Bands>) -> Bool {
  every at in 0..saved.size() {
    saved.id_at(at).number() == u64(at) or saved.id_at(at).number() == u64(at + mark)
  }
}

// Frozen, since it's part of saving or reading a Dimension. See saving.stet.
fn push<Bands: Copy + Owned>(edit saved: IdMap<Bands>, bands: Bands, is_cleared: Bool) {
  proved require is_numbered(saved)

  spec size = (old saved).size()

  claim saved.values == old saved.values + [bands] and is_numbered(saved)
  claim every at in 0..size { saved.id_at(at) == (old saved).id_at(at) }
  claim saved.id_at(size).number() == if is_cleared { size + mark } else { size }

  key = saved.add(bands)
  if is_cleared {
    _ = saved.remove(key)
    _ = saved.add(bands)
  }

  // The next id can't reuse a slot, since each one is taken.
  spec slot = next_number(saved) % mark
  prove if slot < saved.size() { saved.id_at(slot).number() % mark == slot }
}
