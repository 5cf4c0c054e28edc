// The machine's mixing function, which places growing arrays and map entries. It scatters slots,
// but it isn't cryptographic: it can be run backward, so anyone who picks a key can pick its slot.
import ./word { Word }

part proofs/mix

const multiplier: u64 = 0x9e37_79b9_7f4a_7c15
const inverse_multiplier: u64 = 0xf1de_83e1_9937_733d

// Each use has its own seed, so that an array and a map at one slot lead to different places. The
// seed goes into every step. If it only went into the first, adding 1 to a slot would cancel it.
inline fn stir(word: Word, seed: u64) -> Word {
  claim result.limbs == after_steps(word, seed, 8)

  var limbs = word.limbs, last: u64 = 0
  for step in 0..8 {
    invariant limbs == after_steps(word, seed, step)
    invariant last == if step == 0 { 0 } else { limbs[(step - 1) % 4] }

    product = (limbs[step % 4] +% last +% seed) *% multiplier
    last = product ^ (product >> 32)
    limbs[step % 4] = last
  }

  Word { limbs }
}

inline fn unstir(stirred: Word, seed: u64) -> Word {
  claim every word: Word {
    (after_steps(word, seed, 8) == stirred.limbs) == (word == result)
  }

  var limbs = stirred.limbs
  for step in reverse 0..8 {
    invariant every word: Word {
      (after_steps(word, seed, 8) == stirred.limbs) == (after_steps(word, seed, step) == limbs)
    }

    proof scrambling_is_undone(limbs[step % 4])
    last = if step == 0 { u64(0) } else { limbs[(step - 1) % 4] }
    product = limbs[step % 4] ^ (limbs[step % 4] >> 32)
    limbs[step % 4] = product *% inverse_multiplier -% last -% seed
  }

  Word { limbs }
}

// The slot of the first item of the growing array whose length is at `slot`.
pub fn first_item(slot: Word) -> Word { stir(slot, 1) }

// The half of a map's mixing that's the same for every key.
pub type MapMixer { stirred: Word }

pub fn MapMixer.new(slot: Word) -> MapMixer { MapMixer { stirred: stir(slot, 2) } }

// The first slot of the value for `key`.
pub inline fn MapMixer.entry(self, key: Word) -> Word {
  var limbs = @stirred.limbs
  for at in 0..4 { limbs[at] ^= key.limbs[at] }
  stir(Word { limbs }, 3)
}

// The one key whose value starts at `first`.
pub fn MapMixer.key_at(self, first: Word) -> Word {
  claim every key: Word { (@entry(key) == first) == (key == result) }

  var limbs = unstir(first, 3).limbs
  for at in 0..4 { limbs[at] ^= @stirred.limbs[at] }
  Word { limbs }
}

// A key of up to 24 bytes has only its sign in its top limb. So the entries of all such keys in one
// map have a limb in common when they're unstirred, give or take that sign. It's the map's
// fingerprint, which tells whose entry a slot could start without trying each map.
pub type Fingerprint = u64

fn fingerprint(word: Word) -> Fingerprint { min(word.limbs[3], ~word.limbs[3]) }

pub fn MapMixer.fingerprint(self) -> Fingerprint { fingerprint(@stirred) }

// A slot's lowest limb has no part in this, so neighbors nearly always have the same one.
pub fn fingerprint_at(first: Word) -> Fingerprint { fingerprint(unstir(first, 3)) }
