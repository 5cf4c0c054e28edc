// Which keys fit a written slot that has no claim.
import ./mix { Fingerprint }
import ./search { ReachedMap }
import ./shapes { Scalar }
import ./word { Word }
import ./written { WrittenSlots }

part proofs/key_fit

const max_entry_slots = 256

// Every slot has some wide key, so one is only believed if it's a small number.
const widest_trusted_type = 20
const small_number = Scalar { kind: :signed, width: 8 }

fn is_believable(key: Word, key_type: Scalar) -> Bool {
  claim result
    == (key_type.holds(key)
      and (key_type.width <= 20
        or key.number() < 1 << 63
        or key.number() >= word.word_base() - (1 << 63)))

  key_type.holds(key) and (key_type.width <= widest_trusted_type or small_number.holds(key))
}

// Whether `key` fits `slot` through `map`. This is only used in claims, so it has its own numbers.
pub spec fn fits(key: Word, slot: Word, map: ReachedMap, written: WrittenSlots) -> Bool {
  first = map.mixer.entry(key)
  map.entry_slots <= 256
    and map.key_type.holds(key)
    and (map.key_type.width <= 20
      or key.number() < 1 << 63
      or key.number() >= word.word_base() - (1 << 63))
    and slot.distance_from(first) < map.entry_slots
    and every other in written.slots {
      if other.distance_from(slot) < 256 or slot.distance_from(other) < 256 {
        other.distance_from(first) < map.entry_slots
      }
    }
}

// A key can only fit `slot` through a map that has one of these, which are nearly always the same.
pub fn fingerprints_for(slot: Word) -> [Fingerprint; 2] {
  [mix.fingerprint_at(slot), mix.fingerprint_at(slot.minus(Word.of(max_entry_slots - 1)))]
}

// How far the written slots that one entry would have to hold go, on each side of one of them.
type Cluster { below: Int, above: Int }

fn cluster_around(slot: Word, written: WrittenSlots) -> Cluster {
  claim result.is_around(slot, written)

  radius = max_entry_slots - 1
  var cluster = Cluster { below: 0, above: 0 }
  start = slot.minus(Word.of(u64(radius)))
  nearby = written.within(start, 2 * radius + 1)
  proof distances_shift(slot, start)
  for at, near in nearby {
    invariant 0 <= cluster.below < 256 and 0 <= cluster.above < 256
    invariant every done in nearby[..at] {
      -cluster.below <= done.distance - radius <= cluster.above
    }

    invariant cluster.above == 0
      or any other in written.slots { other.distance_from(slot) == cluster.above }
    invariant cluster.below == 0
      or any other in written.slots { slot.distance_from(other) == cluster.below }

    cluster.below = max(cluster.below, radius - near.distance)
    cluster.above = max(cluster.above, near.distance - radius)
  }

  cluster
}

// Each key that fits `slot`, with the position of the first of `maps` that it fits through.
pub fn fitting_keys(
  slot: Word,
  maps: [Frozen<ReachedMap>],
  written: WrittenSlots,
) -> Map<Word, Int> {
  claim every key, at in result {
    maps.get(at) is some(map) and fits(key, slot, map.value, written)
  }

  claim every at, map in maps {
    every key: Word {
      if fits(key, slot, map.value, written) { result.get(key) is some(first) and first <= at }
    }
  }

  cluster = cluster_around(slot, written)
  var found = Map<Word, Int>()
  for at, map in maps {
    proof cluster.decides_fit(slot, map.value, written)
    spec earlier = found
    if map.entry_slots > max_entry_slots { continue }
    for offset in cluster.below..map.entry_slots - cluster.above {
      invariant every key, first in found {
        first <= at and maps.get(first) is some(other) and fits(key, slot, other.value, written)
      }

      invariant every key, first in earlier { found.get(key) == first }
      invariant every key: Word {
        if fits(key, slot, map.value, written)
            and slot.distance_from(map.mixer.entry(key)) < offset {
          found.has(key)
        }
      }

      start = slot.minus(Word.of(u64(offset)))
      prove every other: Word { (slot.distance_from(other) == offset) == (other == start) } by {
        word.number_decides_word(other, start)
      }

      key = map.mixer.key_at(start)
      if is_believable(key, map.key_type) and not found.has(key) { found[key] = at }
    }
  }

  found
}

// So no map that a key fits through is passed over for its fingerprint.
pub proof fn a_fit_has_a_fingerprint(
  key: Word,
  slot: Word,
  map: ReachedMap,
  written: WrittenSlots,
) {
  require fits(key, slot, map, written)
  claim fingerprints_for(slot).has(map.mixer.fingerprint())

  first = map.mixer.entry(key)
  prove is_believable(key, map.key_type)
  mix.entries_share_a_fingerprint(map.mixer, key)
  word.a_span_shares_limbs_with_its_ends(slot.minus(Word.of(255)), first, slot)
  mix.neighbors_share_a_fingerprint(first, slot)

  // This is the case in which the lowest limb carries inside the entry.
  mix.neighbors_share_a_fingerprint(first, slot.minus(Word.of(255)))
}
