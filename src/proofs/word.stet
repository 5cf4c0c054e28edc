// Lemmas that relate a word's bytes and digits to its number.
part of word

pub proof fn number_decides_word(a: Word, b: Word) { claim (a.number() == b.number()) == (a == b) }

proof fn limb_from_bytes(limb: u64, bytes: [u8], at: Int) {
  require 0 <= at, at + 8 <= bytes.size
  require every k in 0..8 { bytes[at + k] == u8.wrap(limb >> (k * 8)) }
  claim little_endian(bytes[at..]) == limb + limb_base() * little_endian(bytes[at + 8..])
}

pub proof fn number_from_bytes(word: Word) {
  claim word.number() == little_endian(word.bytes())

  limb_from_bytes(word.limbs[0], word.bytes(), 0)
}

pub proof fn bytes_decide_word(a: Word, b: Word) {
  claim (a == b) == every at in 0..32 { a.byte(at) == b.byte(at) }
}

proof fn zeros_add_nothing(bytes: [u8], width: Int) {
  require 0 <= width <= bytes.size, every at in width..bytes.size { bytes[at] == 0 }
  claim little_endian(bytes) == little_endian(bytes[..width])
  decreases bytes.size

  if bytes.size > 0 { zeros_add_nothing(bytes[1..], max(width - 1, 0)) }
}

proof fn sign_adds_nothing(bytes: [u8], width: Int) {
  require 1 <= width <= bytes.size
  require every at in width..bytes.size {
    bytes[at] == if bytes[width - 1] >= 128 { 255 } else { 0 }
  }

  claim twos_complement(bytes) == twos_complement(bytes[..width])
  decreases bytes.size

  if bytes.size > 1 { sign_adds_nothing(bytes[1..], max(width - 1, 1)) }
}

proof fn sign_is_top_bit(bytes: [u8]) {
  require bytes.size > 0
  claim twos_complement(bytes)
    == little_endian(bytes) - if bytes[bytes.size - 1] >= 128 { pow256(bytes.size) } else { 0 }
  decreases bytes.size

  if bytes.size > 1 { sign_is_top_bit(bytes[1..]) }
}

// A field is the number that its bytes of the slot represent.
pub proof fn field_is_unsigned(word: Word, offset: ByteIndex, width: Width) {
  require offset + width <= 32
  claim word.field(offset, width).number() == little_endian(word.bytes()[offset..offset + width])

  spec field = word.field(offset, width)
  number_from_bytes(field)
  zeros_add_nothing(field.bytes(), width)
}

pub proof fn extended_is_signed(word: Word, width: Width) {
  claim word.sign_extended(width).number()
      - (if word.sign_extended(width).is_negative() { word_base() } else { 0 })
    == twos_complement(word.bytes()[..width])

  spec extended = word.sign_extended(width)
  number_from_bytes(extended)
  sign_is_top_bit(extended.bytes())
  sign_adds_nothing(extended.bytes(), width)
  prove extended.bytes()[..width] == word.bytes()[..width]
}

spec fn power_of_ten(n: Int) -> Int {
  claim result >= 1

  if n <= 0 { 1 } else { 10 * power_of_ten(n - 1) }
}

proof fn splits_off_digits(high: Int, low: Int, digits: Int) {
  require high > 0, digits >= 1, 0 <= low < power_of_ten(digits)
  claim decimal(high * power_of_ten(digits) + low) == decimal(high) + zero_padded(low, digits)
  decreases digits

  if digits > 1 {
    splits_off_digits(high, low / 10, digits - 1)
    prove zero_padded(low, digits) == zero_padded(low / 10, digits - 1) + [u8(48 + low % 10)]
  }
}

proof fn splits_off_19_digits(high: Int, low: Int) {
  require high > 0, 0 <= low < 10_000_000_000_000_000_000
  claim decimal(high * 10_000_000_000_000_000_000 + low) == decimal(high) + zero_padded(low, 19)

  splits_off_digits(high, low, 19)
}

spec fn limbs_above(n: Int, limbs: Int) -> Int {
  match limbs {
    0 => n
    1 => n * limb_base()
    2 => n * limb_base() * limb_base()
    3 => n * limb_base() * limb_base() * limb_base()
    else => n * word_base()
  }
}

spec fn power_of_16(n: Int) -> Int {
  claim result >= 1

  if n <= 0 { 1 } else { 16 * power_of_16(n - 1) }
}

proof fn splits_hex(digits: [u8], count: Int) {
  require 0 <= count <= digits.size
  claim value_of_digits(digits, 16)
    == value_of_digits(digits[..digits.size - count], 16) * power_of_16(count)
      + value_of_digits(digits[digits.size - count..], 16)
  decreases count

  if count > 0 { splits_hex(digits[..digits.size - 1], count - 1) }
}

proof fn hex_is_bounded(digits: [u8]) {
  claim if every digit in digits { digit_of(digit) < 16 } {
    value_of_digits(digits, 16) < power_of_16(digits.size)
  }

  decreases digits.size

  if digits.size > 0 { hex_is_bounded(digits[..digits.size - 1]) }
}

proof fn splits_off_a_limb(digits: [u8]) {
  spec start = max(digits.size - 16, 0)
  claim value_of_digits(digits, 16)
    == value_of_digits(digits[..start], 16) * limb_base() + value_of_digits(digits[start..], 16)
  claim if every digit in digits[start..] { digit_of(digit) < 16 } {
    value_of_digits(digits[start..], 16) < limb_base()
  }

  splits_hex(digits, digits.size - start)
  hex_is_bounded(digits[start..])
  prove power_of_16(16) == limb_base() by { unfold power_of_16(16) 17 }
}

proof fn only_zeros_spell_zero(digits: [u8]) {
  claim (value_of_digits(digits, 16) == 0) == every digit in digits { digit == '0' }
  decreases digits.size

  if digits.size > 0 { only_zeros_spell_zero(digits[..digits.size - 1]) }
}

pub proof fn hex_reads_back(bytes: [u8]) {
  require bytes.size > 0
  claim spelled("0x" + hex_digits(bytes)) == little_endian(bytes)
}

pub spec fn Word.has_upper_limbs_of(self, other: Word) -> Bool {
  @limbs[1] == other.limbs[1] and @limbs[2] == other.limbs[2] and @limbs[3] == other.limbs[3]
}

// The lowest limb carries at most once in a short span.
pub proof fn a_span_shares_limbs_with_its_ends(low: Word, word: Word, high: Word) {
  require word.distance_from(low) + high.distance_from(word) < limb_base()
  claim word.has_upper_limbs_of(low) or word.has_upper_limbs_of(high)

  spec up = word.distance_from(low)
  spec rest = high.distance_from(word)
  if up <= word.limbs[0] {
    // Nothing is borrowed on the way down to `low`. Otherwise nothing is carried on the way up.
    number_decides_word(low, Word {
      limbs: [word.limbs[0] - u64(up), word.limbs[1], word.limbs[2], word.limbs[3]],
    })
  } else {
    number_decides_word(high, Word {
      limbs: [word.limbs[0] + u64(rest), word.limbs[1], word.limbs[2], word.limbs[3]],
    })
  }
}
