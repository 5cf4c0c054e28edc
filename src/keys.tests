pub fn keys_of(text: Str) -> Keys {
  var known = Keys.new()
  for line in text.lines() { known.add_line(line) }
  known
}

fn shown(type_name: Str, bits: Str) -> Text {
  var out = ""
  scalar = shapes.scalar_named(type_name) else panic("unknown type")
  keys_of("ann = 0xa1").format_value(scalar, parse_value(bits) else panic("bad number"), edit out)
  out
}

test "a key counts once, however it's written" {
  known = keys_of("# users\n\n16\n0x10  # again\nann = 0x010\nann=16\n-1\ntrue")
  expect known.all.keys() == [Word.of(16), Word.of(1).negated(), Word.of(1)]
  expect known.resolve("ann") == Word.of(16)
  expect known.resolve("bob") is none
}

test "a malformed or ambiguous line is refused" {
  expect keys_of(each("ann", "ann =", "1 2", "-", "-0x8" + "0".repeat(62) + "1")) fails :bad_key
  expect keys_of(each("= 1", "1a = 1", "true = 1", "a b = 1", "é = 1")) fails :bad_name
  expect keys_of("ann = 1\nann = 2") fails :name_is_taken
  expect keys_of("ann = 1\nbob = 1") fails :named_twice
}

test "a value is shown as its type" {
  expect [shown("bool", "0"), shown("bool", "1"), shown("bool", "2")]
    == ["false", "true", "invalid(0x02)"]
  expect [shown("i8", "0x7f"), shown("i8", "0x80"), shown("i16", "0x80")] == ["127", "-128", "128"]
  expect shown("i256", "0x8" + "0".repeat(63))
    == "-57896044618658097711785492504343953926634992332820282019728792003956564819968"
  expect shown("bytes3", "0xa2") == "0x0000a2"
  expect [shown("address", "0xa1"), shown("u8", "0xa1")] == ["ann", "161"]
}

test "a value reads back as itself, so a change never looks like none" (
  scalar: Scalar,
  bits: Word,
) {
  var out = ""
  Keys.new().format_value(scalar, bits, edit out)
  if scalar.kind is :boolean { return }  // An invalid bool has no number to read back.
  expect parse_value(out)?.field(0, scalar.width) == bits.field(0, scalar.width)
}
