// Lemmas that each step of the mix can be undone.
part of mix

spec fn scrambled(n: u64) -> u64 {
  opaque

  (n *% multiplier) ^ ((n *% multiplier) >> 32)
}

// The limbs after the first `count` of `stir`'s steps.
spec fn after_steps(word: Word, seed: u64, count: Int) -> [u64; 4] {
  if count <= 0 { return word.limbs }
  step = count - 1
  var limbs = after_steps(word, seed, step)
  last = if step == 0 { u64(0) } else { limbs[(step - 1) % 4] }
  limbs[step % 4] = scrambled(limbs[step % 4] +% last +% seed)
  limbs
}

proof fn factors_cancel(n: u64, a: Int, b: Int) {
  spec base = 1 << 64

  require 0 <= a, 0 <= b, a * b % base == 1

  claim n * a % base * b % base == n

  spec wraps = n * (a * b / base) - n * a / base * b
  multiply_both_sides(a * b, a * b / base * base + 1, n)
  multiply_both_sides(n * a % base, n * a - n * a / base * base, b)
  division_is_unique(n * a % base * b, base, wraps, n)
}

proof fn multiplying_is_undone(n: u64, product: u64) {
  claim (n *% multiplier == product) == (product *% inverse_multiplier == n)

  spec base = 1 << 64
  factors_cancel(n, multiplier, inverse_multiplier)
  factors_cancel(product, inverse_multiplier, multiplier)
  prove n *% multiplier == n * Int(multiplier) % base
  prove product *% inverse_multiplier == product * Int(inverse_multiplier) % base
}

proof fn scrambling_is_undone(limb: u64) {
  claim every n: u64 {
    (scrambled(n) == limb) == ((limb ^ (limb >> 32)) *% inverse_multiplier == n)
  } by {
    multiplying_is_undone(n, limb ^ (limb >> 32))
    folding_is_undone(n *% multiplier, limb)
  }
}

proof fn folding_is_undone(a: u64, b: u64) { claim (a ^ (a >> 32) == b) == (b ^ (b >> 32) == a) }
