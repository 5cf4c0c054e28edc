const sample = `
  struct Order { price: u128, amount: u64, tags: [bytes4] }  # two slots
  module Proxy at 0x10 { admin: address }
  module Market {
    owner: address, paused: bool
    best: Order
    fee: i16
    tiers: [u80; 4]
    orders: map<address, map<u8, [Order]>>
    last: u8
  }
  `

fn problem(text: Str) -> Text {
  _ = parse(text) catch e { return "{e.line}:{e.column}: {e.message}" }
  "accepted"
}

test "variables are packed, and anything but a scalar has its slots to itself" {
  [proxy, market] = parse(sample).modules else panic("expected two modules")
  expect (proxy.base, market.base) == (Word.of(16), Word.of(0))
  expect market.variables()
      .map(v => "{v.name} {v.shape.name} {v.position.slot}+{v.position.offset}")
    == [
      "owner address 0+0",
      "paused bool 0+20",
      "best Order 1+0",
      "fee i16 3+0",
      "tiers [u80; 4] 4+0",
      "orders map<address, map<u8, [Order]>> 6+0",
      "last u8 7+0",
    ]
}

test "a layout may have a byte-order mark and CR LF, as the other files may" {
  expect problem("\u{feff}module A \{\r\n  x: u8\r\n}\r\n") == "accepted"
}

test "a mistake is refused, with its place" {
  expect problem("") == "1:1: expected at least one module"
  expect problem("contract A") == "1:1: expected `struct` or `module`"
  expect problem(`module A {}`) == "1:11: expected a name"
  expect problem(`module A { x: u8`) == "1:17: expected a name"
  expect problem(`module A { x: u7 }`) == "1:15: expected a type, or a struct declared above"
  expect problem(`struct S { x: [S] }`) == "1:16: expected a type, or a struct declared above"
  expect problem(`struct u8 { x: bool }`) == "1:8: there's already a type named u8"
  expect problem(`struct map { x: bool }`) == "1:8: there's already a type named map"
  expect problem(`struct S { x: u8 } struct S { y: u8 }`) == "1:27: there's already a type named S"
  expect problem(`module A { x: u8, x: u8 }`) == "1:19: A already has x"
  expect problem(`module A { x: u8 } module A`) == "1:27: there's already a module named A"
  expect problem(`module A at x`) == "1:13: expected a slot number of up to 256 bits"
  expect problem(`module A { x: [u8; 0] }`) == "1:20: expected a count from 1 to 4294967296"
  expect problem(`module A { x: map<[u8], u8> }`)
    == "1:19: a key has to be a number, a bool, an address or bytes"
}

test "a value's size is limited" {
  expect problem(`module A { x: [u256; 1073741824] }`) == "accepted"
  too_large = "a value can't take more than 1073741824 slots"
  expect problem(`module A { x: [u256; 1073741824], y: u8 }`).ends_with(too_large)
  expect problem(`module A { x: [[u256; 1073741824]; 4294967296] }`).ends_with(too_large)
}

test "nesting is limited, whether by brackets or by a chain of structs" {
  too_deep = "types can't nest more than 100 deep"
  expect problem("module A \{ x: {"[".repeat(99)}u8{"]".repeat(99)} }") == "accepted"
  expect problem("module A \{ x: {"[".repeat(100_000)}").ends_with(too_deep)

  var chain = `struct S0 { x: u8 }`
  for n in 0..200 { chain.add("struct S{n + 1} \{ x: S{n} }") }
  expect problem(chain).ends_with(too_deep)
}

test "a damaged layout doesn't cause a panic" (position: u16, new_byte: Ascii?) {
  var text = copy sample.bytes
  at = Int(position) % text.size
  if new_byte is some(byte) { text[at] = byte } else { text.truncate(at) }
  _ = problem(text.utf8_lossy())
}
