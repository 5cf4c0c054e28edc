// Lemmas about how keys and values are written.
part of keys

proof fn name_goes_by_number(known: Keys, key: Word) {
  claim known.name_of(key.number()) == known.names.get(key)

  prove every entry in known.names.entry_list() {
    (entry.key.number() == key.number()) == (entry.key == key)
  }
}

proof fn zero_has_only_zero_bytes(bits: Word, width: word.Width) {
  claim (bits.field(0, width) == Word.of(0)) == every byte in bits.bytes()[..width] { byte == 0 }

  word.bytes_decide_word(bits.field(0, width), Word.of(0))
}

proof fn reads_as_number(text: Str, key: Word) {
  require text.size > 0, '0' <= text[0] <= '9', word.spelled(text) == key.number()
  claim parse_value(text) == key

  if word.parse(text) is some(found) { word.number_decides_word(found, key) }
}

proof fn unsigned_reads_back(key: Word, width: word.Width, text: Str) {
  require key.field(0, width) == key, text == decimal(little_endian(key.bytes()[..width]))
  claim parse_value(text) == key

  word.field_is_unsigned(key, 0, width)
  reads_as_number(text, key)
}

proof fn signed_reads_back(key: Word, width: word.Width, text: Str) {
  require key.sign_extended(width) == key
  require text == signed_decimal(word.twos_complement(key.bytes()[..width]))
  claim parse_value(text) == key

  word.extended_is_signed(key, width)
  if key.is_negative() {
    spec magnitude = word.word_base() - key.number()
    prove text.bytes[1..] == decimal(magnitude)
    prove word.parse(text.bytes[1..]) is some(found) and found.number() == magnitude
    if word.parse(text.bytes[1..]) is some(found) { word.number_decides_word(found.negated(), key) }
  } else {
    reads_as_number(text, key)
  }
}

proof fn bytes_read_back(known: Keys, key: Word, width: word.Width, text: Str) {
  require key.field(0, width) == key, text == known.key_text(:raw_bytes, key.bytes()[..width])
  claim known.resolve(text) == key

  word.field_is_unsigned(key, 0, width)
  name_goes_by_number(known, key)
  if known.names.get(key) is none {
    word.hex_reads_back(key.bytes()[..width])
    reads_as_number(text, key)
  }
}
