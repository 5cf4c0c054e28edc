// The library's big numbers are the plain version of each operation.
import big { Nat }

// Carries only travel far through limbs like these, so they're drawn as often as any others.
type Limb = zero | ones | other(u64)

fn word_of(limbs: [Limb; 4]) -> Word {
  var word = Word.of(0)
  for at, limb in limbs {
    word.limbs[at] = match limb {
      :zero => 0
      :ones => u64.max_value()
      :other(n) => n
    }
  }

  word
}

fn Word.nat(self) -> Nat { Nat.from_limbs(@limbs) }

pub fn decimal_of(word: Word) -> Text {
  var out = ""
  word.add_decimal(edit out)
  out
}

pub fn hex_of(word: Word) -> Text {
  var out = ""
  word.add_hex(32, edit out)
  out
}

test "numbers are written as big numbers are, and read back" (limbs: [Limb; 4]) {
  word = word_of(limbs)
  expect decimal_of(word) == word.nat().decimal()
  expect hex_of(word) == "0x" + word.nat().to_radix(16).pad_start(64, '0')
  expect parse(decimal_of(word)) == word
  expect parse(hex_of(word)) == word
  expect parse("0x" + word.nat().to_radix(16).upper_ascii()) == word
}

test "a field is a shift and a mask" (limbs: [Limb; 4], offset: ByteIndex, wanted: Width) {
  word = word_of(limbs)
  width = min(wanted, 32 - offset)
  expect word.field(offset, width).nat() == word.nat().shr(8 * offset).low_bits(8 * width)
}

test "a sign fills the rest of the word" {
  expect Word.of(0x1ff).sign_extended(1) == Word.of(1).negated()
  expect Word.of(0x17f).sign_extended(1) == Word.of(127)
  expect Word.of(0x8000).sign_extended(2) == Word.of(32768).negated()
}

test "a slot is shown in decimal below 2^32, and in hex from there on" {
  var below = "", above = ""
  Word.of((1 << 32) - 1).add_as_slot(edit below)
  Word.of(1 << 32).add_as_slot(edit above)
  expect below == "4294967295"
  expect above == "0x" + "0".repeat(55) + "100000000"
}

test "slot numbers wrap around" {
  expect Word.of(1).negated().plus(3) == Word.of(2)
  expect Word.of(2).minus(Word.of(1).negated()).to_int() == 3
}

test "a malformed or oversized number is refused" {
  expect parse(each("", "0x", "-1", "+1", "0x+1", "1.0", "0xg", "ff", "1_000", "0X1")) is none
  limit = Nat.from_u64(1).shl(256)
  expect parse(limit.decimal()) is none
  expect parse("0x" + limit.to_radix(16)) is none
  expect parse("0x" + "0".repeat(70) + "1") == Word.of(1)
}
