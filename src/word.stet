// The machine's 256-bit word. A slot's number, its contents and a map key are each one word.
part proofs/word

pub const word_bytes = 32

// Byte 0 is the least significant, which is the last pair of digits in hex.
pub type ByteIndex = Int where 0 <= it < word_bytes
pub type Width = Int where 1 <= it <= word_bytes

// The least significant limb comes first.
pub data Word { limbs: [u64; 4] }

pub fn Word.of(n: u64) -> Word { Word { limbs: [n, 0, 0, 0] } }

spec fn limb_base() -> Int { 1 << 64 }
pub spec fn word_base() -> Int { limb_base() * limb_base() * limb_base() * limb_base() }

pub spec fn Word.number(self) -> Int {
  @limbs[0] + limb_base() * (@limbs[1] + limb_base() * (@limbs[2] + limb_base() * @limbs[3]))
}

// How many slots it takes to get here from `first`, going upward and wrapping around.
pub spec fn Word.distance_from(self, first: Word) -> Int {
  claim 0 <= result < word_base()

  @number() - first.number() + if @number() < first.number() { word_base() } else { 0 }
}

// Slot numbers wrap around, so slot 0 follows the last one.
pub inline fn Word.plus(self, n: Int) -> Word {
  require n >= 0
  claim result.number() == (@number() + n) % word_base()

  a = @limbs[0] +% u64(n)
  carries_a = a < @limbs[0]
  b = @limbs[1] +% u64(carries_a)
  carries_b = b < @limbs[1]
  c = @limbs[2] +% u64(carries_b)
  carries_c = c < @limbs[2]
  Word { limbs: [a, b, c, @limbs[3] +% u64(carries_c)] }
}

pub inline fn Word.minus(self, other: Word) -> Word {
  claim result.number() == (word_base() + @number() - other.number()) % word_base()

  var limbs = [u64(0); 4], borrows = false
  for at in 0..4 {
    limbs[at] = @limbs[at] -% other.limbs[at] -% u64(borrows)
    borrows = @limbs[at] < other.limbs[at] or (borrows and @limbs[at] == other.limbs[at])
  }

  Word { limbs }
}

pub fn Word.negated(self) -> Word { Word.of(0).minus(self) }

pub inline fn Word.is_below(self, other: Word) -> Bool {
  claim result == (@number() < other.number())

  for at in reverse 0..4 {
    if @limbs[at] != other.limbs[at] { return @limbs[at] < other.limbs[at] }
  }

  false
}

// Returns none if the word is too large for an Int.
pub inline fn Word.to_int(self) -> Int? {
  claim if result is some(n) { n == @number() } else { @number() > Int.max_value() }

  if (@limbs[1] | @limbs[2] | @limbs[3]) != 0 { return none }
  Int.of(@limbs[0])
}

pub inline fn Word.byte(self, at: ByteIndex) -> u8 { u8.wrap(@limbs[at / 8] >> (at % 8 * 8)) }

pub spec fn Word.bytes(self) -> [u8] {
  opaque

  claim result.size == 32 and every at in 0..32 { result[at] == @byte(at) }

  range_list(0, 32).map(at => @byte(at))
}

// The signed number that some bytes represent, with the least significant first.
pub spec fn twos_complement(bytes: [u8]) -> Int {
  low = bytes.first() else return 0
  if bytes.size == 1 and low >= 128 { low - 256 } else { low + 256 * twos_complement(bytes[1..]) }
}

// Returns `width` bytes from `offset` on, as a number.
pub fn Word.field(self, offset: ByteIndex, width: Width) -> Word {
  require offset + width <= word_bytes
  claim every at in 0..32 {
    result.byte(at) == if at < width { @byte(offset + at) } else { 0 }
  }

  var limbs = [u64(0); 4]
  for at in 0..width { limbs[at / 8] |= u64(@byte(offset + at)) << (at % 8 * 8) }
  Word { limbs }
}

// Takes the low `width` bytes as a signed number, and widens it to a whole word.
pub fn Word.sign_extended(self, width: Width) -> Word {
  claim every at in 0..32 {
    result.byte(at)
      == if at < width { @byte(at) } else if @byte(width - 1) >= 128 { 255 } else { 0 }
  }

  var limbs = @field(0, width).limbs
  if @byte(width - 1) >= 0x80 {
    for at in width..word_bytes { limbs[at / 8] |= u64(0xff) << (at % 8 * 8) }
  }

  Word { limbs }
}

pub fn Word.is_negative(self) -> Bool { @byte(word_bytes - 1) >= 0x80 }

// How many bits are left without the leading zeros, or a negative number's leading ones.
pub fn Word.significant_bits(self) -> Int {
  sign = if @is_negative() { u64.max_value() } else { 0 }
  at = @limbs.find_last_where(limb => limb != sign) else return 0
  64 * at + (@limbs[at] ^ sign).bit_width()
}

// The number that some digits spell, if there are any and they're all digits.
spec fn in_radix(digits: [u8], radix: Int) -> Int? {
  if digits.size == 0 or any digit in digits { digit_of(digit) >= radix } { return none }
  value_of_digits(digits, radix)
}

pub spec fn spelled(text: [u8]) -> Int? {
  if text.starts_with("0x") { in_radix(text[2..], 16) } else { in_radix(text, 10) }
}

// The word has that number. There's no word only if there's no number, or it's over 256 bits.
pub spec fn is_word_for(word: Word?, number: Int?) -> Bool {
  match number {
    some(n) if n < word_base() => word is some(found) and found.number() == n
    else => word is none
  }
}

// Reads a decimal number, or a hex one after 0x. Returns none if it's malformed or over 256 bits.
pub fn parse(text: [u8]) -> Word? {
  claim is_word_for(result, spelled(text))

  if text.strip_prefix("0x") is some(digits) { parse_hex(digits) } else { parse_decimal(text) }
}

fn parse_hex(digits: [u8]) -> Word? {
  claim is_word_for(result, in_radix(digits, 16))

  if digits.is_empty() { return none }
  var limbs = [u64(0); 4], end = digits.size
  for at in 0..4 {
    invariant every i in end..digits.size { digit_of(digits[i]) < 16 }
    invariant value_of_digits(digits, 16)
      == Word { limbs }.number() + limbs_above(value_of_digits(digits[..end], 16), at)

    if end == 0 { break }
    start = max(end - 16, 0)
    proof splits_off_a_limb(digits[..end])
    limbs[at] = try digits[start..end].parse_digits_u64(16)
    end = start
  }

  proof only_zeros_spell_zero(digits[..end])
  if digits[..end].any(digit => digit != '0') { return none }
  Word { limbs }
}

fn parse_decimal(digits: [u8]) -> Word? {
  claim is_word_for(result, in_radix(digits, 10))

  if digits.is_empty() { return none }
  var limbs = [u64(0); 4]
  for at, digit in digits {
    invariant Word { limbs }.number() == value_of_digits(digits[..at], 10)

    var carry = u64(try digit.to_digit(10))
    for edit limb in limbs { (carry, limb) = times_ten_plus(limb, carry) }
    prove Word { limbs }.number() + carry * word_base() == value_of_digits(digits[..at + 1], 10)
    proof valued_on(digits, 10, at + 1)
    if carry != 0 { return none }
  }

  Word { limbs }
}

// Returns the high limb and the low one.
inline fn times_ten_plus(limb: u64, carry: u64) -> (u64, u64) {
  claim result.0 * limb_base() + result.1 == limb * 10 + carry

  low = limb *% 10 +% carry
  (limb.mul_high(10) + u64(low < carry), low)
}

spec fn hex_digit(n: Int) -> u8 {
  require 0 <= n < 16

  u8(if n < 10 { '0' + n } else { 'a' + n - 10 })
}

// Two digits for each byte, from the last to the first.
pub spec fn hex_digits(bytes: [u8]) -> [u8] {
  claim result.size == 2 * bytes.size

  low = bytes.first() else return []
  hex_digits(bytes[1..]) + [hex_digit(low / 16), hex_digit(low % 16)]
}

// Adds the low `width` bytes in hex, with their leading zeros.
pub fn Word.add_hex(self, width: Width, edit out: Text) {
  claim out == old out + "0x" + hex_digits(@bytes()[..width])

  var digits = [u8(0); 2 * word_bytes]
  for at in 0..width {
    invariant digits[..2 * at] == hex_digits(@bytes()[width - at..width])

    byte = @byte(width - 1 - at)
    digits[2 * at] = "0123456789abcdef"[byte >> 4]
    digits[2 * at + 1] = "0123456789abcdef"[byte & 15]
  }

  out.add("0x")
  out.add(digits[..2 * width].utf8() else panic("hex digits are ASCII"))
}

pub fn Word.add_decimal(self, edit out: Text) {
  claim out == old out + decimal(@number())

  if (@limbs[1] | @limbs[2] | @limbs[3]) == 0 { return out.add_u64(@limbs[0]) }

  // This splits off the last 19 digits, which is as many as a limb can always hold.
  var limbs = @limbs, rest: u64 = 0
  for at in reverse 0..4 {
    (limbs[at], rest) = rest.div_wide(limbs[at], 10_000_000_000_000_000_000)
  }

  prove Word { limbs }.number() * 10_000_000_000_000_000_000 + rest == @number()
  proof splits_off_19_digits(Word { limbs }.number(), rest)
  Word { limbs }.add_decimal(edit out)
  out.add_padded_u64(rest, 19)
}

// Adds a slot's number: in decimal if it's small, as declared slots are, and otherwise in hex.
pub fn Word.add_as_slot(self, edit out: Text) {
  if @is_below(Word.of(1 << 32)) { @add_decimal(edit out) } else { @add_hex(word_bytes, edit out) }
}

// Names `width` bytes of a slot, as "byte 20" or "bytes 0-19".
pub fn byte_range(offset: ByteIndex, width: Width) -> Text {
  if width == 1 { "byte {offset}" } else { "bytes {offset}-{offset + width - 1}" }
}
