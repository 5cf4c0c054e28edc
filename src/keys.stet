// The map keys that the auditor knows, and how keys and values are written.
import ./layout
import ./shapes { Scalar }
import ./word { Word }

part proofs/keys

// Each key is held once, however often it's listed, or an entry would compete with itself.
pub type Keys { pub readonly all: Set<Word>, names: Map<Word, Text>, by_name: Map<Text, Word> }
  // A name that's printed for a key stands for that key, and can't be taken for a number.
  claim every key, name in @names { @by_name.get(name) == key and parse_value(name) is none }

pub table KeyError | message: Str {
  bad_key          | "expected KEY or NAME = KEY, where KEY is a number of up to 256 bits"
  bad_name         | "a name is letters, digits and _, starts with no digit, and isn't true or false"
  name_is_taken    | "another key has this name"
  named_twice      | "this key already has another name"
}

pub fn Keys.new() -> Keys { Keys { all: Set(), names: Map(), by_name: Map() } }

pub fn Keys.add_line(edit self, line: [u8]) {
  // A line that's accepted adds its key, unless it's blank, and no key is ever dropped.
  spec listed = line.cut('#').0.trim()
  claim every key in old @all { @all.has(key) }
  claim if succeeds and listed.size > 0 {
    parse_value((listed.cut('=').1 else listed).trim()) is some(key) and @all.has(key)
  }

  content = line.cut('#').0.trim()
  if content.is_empty() { return }

  (before, after) = content.cut('=')
  key = parse_value((after else before).trim()) else fail KeyError.bad_key
  if after is not none { @name(key, before.trim().utf8_lossy()) }
  @all.add(key)
}

pub fn Keys.add_all(edit self, found: Set<Word>) { @all.add_all(found) }

// Only claims use this. A spec function's Set wouldn't be known to be a valid one.
pub fn Keys.without(self, dropped: Set<Word>) -> Keys {
  claim every key: Word {
    result.all.has(key) == (@all.has(key) and not dropped.has(key))
  }

  Keys { ..self, all: @all.filter(key => not dropped.has(key)) }
}

fn Keys.name(edit self, key: Word, name: Str) {
  if not layout.is_name(name) or parse_value(name) is not none { fail KeyError.bad_name }
  if @by_name.get(name) is some(other) and other != key { fail KeyError.name_is_taken }
  if @names.get(key) is some(other) and other != name { fail KeyError.named_twice }
  @by_name[name] = key
  @names[key] = name
}

// Reads a key that's written out, or given by its name.
pub fn Keys.resolve(self, text: Str) -> Word? { parse_value(text) else @by_name.get(text) }

// A key that's printed in a name reads back as that key, and no other.
pub proof fn a_printed_key_reads_back(known: Keys, key_type: Scalar, key: Word, text: Str) {
  require key_type.holds(key), text == known.key_text(key_type.kind, key.bytes()[..key_type.width])
  claim known.resolve(text) == key

  match key_type.kind {
    :boolean => prove key == Word.of(0) or key == Word.of(1)
    :unsigned => unsigned_reads_back(key, key_type.width, text)
    :signed => signed_reads_back(key, key_type.width, text)
    :address | :raw_bytes => bytes_read_back(known, key, key_type.width, text)
  }
}

fn parse_value(text: [u8]) -> Word? {
  if text == "false" { return Word.of(0) }
  if text == "true" { return Word.of(1) }
  digits = text.strip_prefix("-") else return word.parse(text)
  value = (try word.parse(digits)).negated()
  if value.is_negative() or value == Word.of(0) { value } else { none }
}

// How a stored value is written, given its bytes. The zero address is nobody, so it has no name.
pub spec fn Keys.value_text(self, kind: shapes.Kind, bytes: [u8]) -> [u8] {
  if kind is :address and every byte in bytes { byte == 0 } {
    "0x" + word.hex_digits(bytes)
  } else {
    @key_text(kind, bytes)
  }
}

// How a key is written, given its bytes.
pub spec fn Keys.key_text(self, kind: shapes.Kind, bytes: [u8]) -> [u8] {
  match kind {
    :boolean => bool_text(bytes.first() else 0)
    :unsigned => decimal(little_endian(bytes))
    :signed => signed_decimal(word.twos_complement(bytes))
    :address | :raw_bytes => match @name_of(little_endian(bytes)) {
      some(name) => name
      none => "0x" + word.hex_digits(bytes)
    }
  }
}

spec fn bool_text(byte: u8) -> [u8] {
  match byte {
    0 => "false"
    1 => "true"
    else => "invalid(0x" + word.hex_digits([byte]) + ")"
  }
}

spec fn Keys.name_of(self, number: Int) -> Text? {
  @names.entry_list().first_where(entry => entry.key.number() == number)?.value
}

// Adds the stored value in the low bytes of `bits`.
pub fn Keys.format_value(self, scalar: Scalar, bits: Word, edit out: Text) {
  claim out == old out + @value_text(scalar.kind, bits.bytes()[..scalar.width])

  proof zero_has_only_zero_bytes(bits, scalar.width)
  if scalar.kind is :address and bits.field(0, scalar.width) == Word.of(0) {
    bits.add_hex(scalar.width, edit out)
  } else {
    @format_key(scalar, bits, edit out)
  }
}

// Adds the key in the low bytes of `bits`. An amount that happens to equal a named key stays a
// number, so only addresses and bytes are shown by name.
pub fn Keys.format_key(self, scalar: Scalar, bits: Word, edit out: Text) {
  claim out == old out + @key_text(scalar.kind, bits.bytes()[..scalar.width])

  value = bits.field(0, scalar.width)
  proof word.field_is_unsigned(bits, 0, scalar.width)
  prove value.bytes()[..scalar.width] == bits.bytes()[..scalar.width]
  match scalar.kind {
    :boolean => add_bool(value, edit out)
    :unsigned => value.add_decimal(edit out)
    :signed => add_signed(value, scalar.width, edit out)
    :address | :raw_bytes => {
      proof name_goes_by_number(self, value)
      if @names.get(value) is some(name) {
        out.add(name)
      } else {
        value.add_hex(scalar.width, edit out)
      }
    }
  }
}

fn add_bool(value: Word, edit out: Text) {
  claim out == old out + bool_text(value.bytes()[0])

  match value.byte(0) {
    0 => out.add("false")
    1 => out.add("true")
    else => {
      out.add("invalid(")
      value.add_hex(1, edit out)
      out.add(")")
    }
  }
}

fn add_signed(value: Word, width: word.Width, edit out: Text) {
  claim out == old out + signed_decimal(word.twos_complement(value.bytes()[..width]))

  signed = value.sign_extended(width)
  proof word.extended_is_signed(value, width)
  if signed.is_negative() {
    out.add("-")
    signed.negated().add_decimal(edit out)
  } else {
    signed.add_decimal(edit out)
  }
}
