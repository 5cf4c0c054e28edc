// Which keys fit a written slot that has no claim.
import ./mix { Fingerprint }
import ./search { ReachedMap }
import ./shapes { Scalar }
import ./word { Word }
import ./written { WrittenSlots }

const max_entry_slots = 256

// Every slot has some wide key, so one is only believed if it's a small number.
const widest_trusted_type = 20
const small_number = Scalar { kind: :signed, width: 8 }

fn is_believable(key: Word, key_type: Scalar) -> Bool {
  key_type.holds(key) and (key_type.width <= widest_trusted_type or small_number.holds(key))
}

// A key can only fit `slot` through a map that has one of these, which are nearly always the same.
pub fn fingerprints_for(slot: Word) -> [Fingerprint; 2] {
  [mix.fingerprint_at(slot), mix.fingerprint_at(slot.minus(Word.of(max_entry_slots - 1)))]
}

// How far the written slots that one entry would have to hold go, on each side of one of them.
type Cluster { below: Int, above: Int }

fn cluster_around(slot: Word, written: WrittenSlots) -> Cluster {
  radius = max_entry_slots - 1
  var cluster = Cluster { below: 0, above: 0 }
  for near in written.within(slot.minus(Word.of(u64(radius))), 2 * radius + 1) {
    cluster.below = max(cluster.below, radius - near.distance)
    cluster.above = max(cluster.above, near.distance - radius)
  }

  cluster
}

// Each key that fits `slot`, with the position of the first of `maps` that it fits through.
pub fn fitting_keys(
  slot: Word,
  maps: [Frozen<ReachedMap>],
  written: WrittenSlots,
) -> Map<Word, Int> {
  cluster = cluster_around(slot, written)
  var fits = Map<Word, Int>()
  for at, map in maps {
    if map.entry_slots > max_entry_slots { continue }
    for offset in cluster.below..map.entry_slots - cluster.above {
      key = map.mixer.key_at(slot.minus(Word.of(u64(offset))))
      if is_believable(key, map.key_type) and not fits.has(key) { fits[key] = at }
    }
  }

  fits
}
