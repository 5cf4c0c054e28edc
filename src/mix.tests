import ./word

const inverse_multiplier: u64 = 0xf1de83e19937733d

fn unstir(stirred: Word, seed: u64) -> Word {
  var limbs = stirred.limbs
  for step in reverse 0..8 {
    last = if step == 0 { seed } else { limbs[(step - 1) % 4] }
    product = limbs[step % 4] ^ (limbs[step % 4] >> 32)
    limbs[step % 4] = product *% inverse_multiplier -% last
  }

  Word { limbs }
}

// The key whose entry is at `target`, in the map at `slot`. Tests forge collisions with it.
pub fn key_for(slot: Word, target: Word) -> Word {
  var limbs = unstir(target, 3).limbs
  for at in 0..4 { limbs[at] ^= stir(slot, 2).limbs[at] }
  Word { limbs }
}

test "a slot gives its key back, so two keys of one map never share one" (slot: Word, key: Word) {
  expect key_for(slot, MapMixer(slot).entry(key)) == key
}

// These were worked out separately, with unbounded integers.
test "known slots" {
  expect word.parse("0x7b6499ff887bc01c8f58a2900c6ca2d98d62c4babef3d414c39160e058c2c9d2")
    == first_item(Word.of(0))
  expect word.parse("0x9f69dd569cc25cee64219c603cd17db5de21324a44576a2db4a5c6439daf6c43")
    == MapMixer(Word.of(0)).entry(Word.of(0))
  expect word.parse("0xeee0ab861bd590c324807d7d8e3b32f08c488ab7fb08e4f205b080813176c9d2")
    == MapMixer(Word.of(5)).entry(Word.of(1).negated())
}
