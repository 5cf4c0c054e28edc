import ./word

const inverse_multiplier: u64 = 0xf1de83e19937733d

fn unstir(stirred: Word, seed: u64) -> Word {
  var limbs = stirred.limbs
  for step in reverse 0..8 {
    last = if step == 0 { u64(0) } else { limbs[(step - 1) % 4] }
    product = limbs[step % 4] ^ (limbs[step % 4] >> 32)
    limbs[step % 4] = product *% inverse_multiplier -% last -% seed
  }

  Word { limbs }
}

// The key whose entry is at `target`, in the map at `slot`. Tests forge collisions with it.
pub fn key_for(slot: Word, target: Word) -> Word {
  var limbs = unstir(target, 3).limbs
  for at in 0..4 { limbs[at] ^= stir(slot, 2).limbs[at] }
  Word { limbs }
}

test "a slot gives its key back, so two keys of one map never share one" (slot: Word, key: Word) {
  expect key_for(slot, MapMixer(slot).entry(key)) == key
}

// These were worked out separately, with unbounded integers.
test "known slots" {
  expect word.parse("0xd13850a22d58ca6d91288ba6c2a3951174408059cc17c4ea594087e011cf6c66")
    == first_item(Word.of(0))
  expect word.parse("0x4bfc2d047377bad4c7d9e463e7959d6f3c04bd676325cf27dbfc7b592e88d680")
    == MapMixer(Word.of(0)).entry(Word.of(0))
  expect word.parse("0xae959656863f732648257fd16471c26a0386b9e20f50f4fb742e02507d53265a")
    == MapMixer(Word.of(5)).entry(Word.of(1).negated())
}

// With the seed in the first step alone, key 0 at slot 1 met item 2's items at slot 2.
test "small slots, keys and indexes don't collide" {
  var slots = List.filled_by(6, n => Word.of(u64(n))), level = copy slots
  for _ in 0..3 {
    level = level.flat_map(slot => {
      List.filled_by(6, n => first_item(slot).plus(n))
        + List.filled_by(6, n => MapMixer(slot).entry(Word.of(u64(n))))
    })

    slots.extend(level)
  }

  expect Set.of(slots).size == slots.size
}
