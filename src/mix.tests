import ./word

// The key whose entry is at `target`, in the map at `slot`. Tests forge collisions with it.
pub fn key_for(slot: Word, target: Word) -> Word { MapMixer(slot).key_at(target) }

pub fn mixer_with_key_0_at(first: Word) -> MapMixer { MapMixer { stirred: unstir(first, 3) } }

test "a slot gives its key back, so two keys of one map never share one" (slot: Word, key: Word) {
  expect key_for(slot, MapMixer(slot).entry(key)) == key
}

test "every slot starts some key's entry" (slot: Word, first: Word) {
  expect MapMixer(slot).entry(key_for(slot, first)) == first
}

test "a narrow key's entry has its map's fingerprint" (slot: Word, bits: Word) {
  key = each(bits.field(0, 24), bits.sign_extended(24))
  expect fingerprint_at(MapMixer(slot).entry(key)) == MapMixer(slot).fingerprint()
}

test "a fingerprint doesn't depend on a slot's lowest limb" (slot: Word, low: u64) {
  var neighbor = slot
  neighbor.limbs[0] = low
  expect fingerprint_at(neighbor) == fingerprint_at(slot)
}

// These were worked out separately, with unbounded integers.
test "known slots" {
  expect word.parse("0xd13850a22d58ca6d91288ba6c2a3951174408059cc17c4ea594087e011cf6c66")
    == first_item(Word.of(0))
  expect word.parse("0x4bfc2d047377bad4c7d9e463e7959d6f3c04bd676325cf27dbfc7b592e88d680")
    == MapMixer(Word.of(0)).entry(Word.of(0))
  expect word.parse("0xae959656863f732648257fd16471c26a0386b9e20f50f4fb742e02507d53265a")
    == MapMixer(Word.of(5)).entry(Word.of(1).negated())
}

// With the seed in the first step alone, key 0 at slot 1 met item 2's items at slot 2.
test "small slots, keys and indexes don't collide" {
  var slots = List.filled_by(6, n => Word.of(u64(n))), level = copy slots
  for _ in 0..3 {
    level = level.flat_map(slot => {
      List.filled_by(6, n => first_item(slot).plus(n))
        + List.filled_by(6, n => MapMixer(slot).entry(Word.of(u64(n))))
    })

    slots.extend(level)
  }

  expect Set.of(slots).size == slots.size
}
