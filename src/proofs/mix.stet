// Lemmas that each step of the mix can be undone.
part of mix

spec fn scrambled(n: u64) -> u64 {
  opaque

  (n *% multiplier) ^ ((n *% multiplier) >> 32)
}

// The limbs after the first `count` of `stir`'s steps.
spec fn after_steps(word: Word, seed: u64, count: Int) -> [u64; 4] {
  if count <= 0 { return word.limbs }
  step = count - 1
  var limbs = after_steps(word, seed, step)
  last = if step == 0 { u64(0) } else { limbs[(step - 1) % 4] }
  limbs[step % 4] = scrambled(limbs[step % 4] +% last +% seed)
  limbs
}

proof fn factors_cancel(n: u64, a: Int, b: Int) {
  spec base = 1 << 64

  require 0 <= a, 0 <= b, a * b % base == 1

  claim n * a % base * b % base == n
}

proof fn multiplying_is_undone(n: u64, product: u64) {
  claim (n *% multiplier == product) == (product *% inverse_multiplier == n)

  spec base = 1 << 64
  factors_cancel(n, multiplier, inverse_multiplier)
  factors_cancel(product, inverse_multiplier, multiplier)
  prove n *% multiplier == n * Int(multiplier) % base
}

proof fn scrambling_is_undone(limb: u64) {
  claim every n: u64 {
    (scrambled(n) == limb) == ((limb ^ (limb >> 32)) *% inverse_multiplier == n)
  } by {
    multiplying_is_undone(n, limb ^ (limb >> 32))
    folding_is_undone(n *% multiplier, limb)
  }
}

proof fn folding_is_undone(a: u64, b: u64) { claim (a ^ (a >> 32) == b) == (b ^ (b >> 32) == a) }

pub proof fn entries_share_a_fingerprint(mixer: MapMixer, key: Word) {
  require every at in 24..32 { key.byte(at) == key.byte(31) }
  require key.byte(31) == 0 or key.byte(31) == 255
  claim fingerprint_at(mixer.entry(key)) == mixer.fingerprint()

  prove key.limbs[3] == 0 or key.limbs[3] == u64.max_value()
}

pub proof fn neighbors_share_a_fingerprint(a: Word, b: Word) {
  claim if a.has_upper_limbs_of(b) { fingerprint_at(a) == fingerprint_at(b) }

  if a.has_upper_limbs_of(b) {
    x = unstir(a, 3)
    y = unstir(b, 3)
    prove after_steps(x, 3, 8) == a.limbs and after_steps(y, 3, 8) == b.limbs
    step_back(x, y, 7)
    step_back(x, y, 6)
    step_back(x, y, 3)
  }
}

// A step's limb can be told from what it became, and the limb below it.
proof fn step_back(x: Word, y: Word, step: Int) {
  require step == 3 or step == 6 or step == 7
  require after_steps(x, 3, step + 1)[step % 4] == after_steps(y, 3, step + 1)[step % 4]
  require after_steps(x, 3, step + 1)[step % 4 - 1] == after_steps(y, 3, step + 1)[step % 4 - 1]
  claim after_steps(x, 3, step)[step % 4] == after_steps(y, 3, step)[step % 4]

  scrambling_is_undone(after_steps(x, 3, step + 1)[step % 4])
}
