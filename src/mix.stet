// The machine's mixing function, which places growing arrays and map entries. It scatters slots,
// but it isn't cryptographic: it can be run backward, so anyone who picks a key can pick its slot.
import ./word { Word }

const multiplier: u64 = 0x9e37_79b9_7f4a_7c15

// Each use has its own seed, so that an array and a map at one slot lead to different places. The
// seed goes into every step. If it only went into the first, adding 1 to a slot would cancel it.
inline fn stir(word: Word, seed: u64) -> Word {
  var limbs = word.limbs, last: u64 = 0
  for step in 0..8 {
    product = (limbs[step % 4] +% last +% seed) *% multiplier
    last = product ^ (product >> 32)
    limbs[step % 4] = last
  }

  Word { limbs }
}

// The slot of the first item of the growing array whose length is at `slot`.
pub fn first_item(slot: Word) -> Word { stir(slot, 1) }

// The half of a map's mixing that's the same for every key.
pub type MapMixer { stirred: Word }

pub fn MapMixer.new(slot: Word) -> MapMixer { MapMixer { stirred: stir(slot, 2) } }

// The first slot of the value for `key`.
pub inline fn MapMixer.entry(self, key: Word) -> Word {
  var limbs = @stirred.limbs
  for at in 0..4 { limbs[at] ^= key.limbs[at] }
  stir(Word { limbs }, 3)
}
