import ./mix
import ./routes
import ./word { Word }

// Each write is a slot, or the name of something in it, with its old and new values.
fn report_for(
  layout_text: Str,
  key_lines: Str,
  changes: [(Str, u64, u64)],
  folded: [Text] = [],
) -> List<Text> {
  declared = layout.parse(layout_text)
  known = keys.keys_of(key_lines)
  var all = List<Write>(), out = List<u8>()
  for at, (name, before, after) in changes {
    slot = word.parse(name) else routes.slot_of(name, declared)
    all.push(Write { line_number: at + 1, slot, before: Word.of(before), after: Word.of(after) })
  }

  folds = Folds(folded, declared)
  _ = explain(declared, known, all, search.default_reach, folds, piece => out.extend(piece))
  out.lines().map(line => line.utf8_lossy())
}

test "a packed slot shows just the fields that changed" {
  declared = `module A { low: u8, delta: i16, on: bool }`
  expect report_for(declared, "", [
    ("0", 0x01_0001_07, 0xab_01_ffff_07),
    ("0", 0xab_01_ffff_07, 0xab_01_ffff_07),
  ])
    == [
      "line 1: slot 0",
      "  A.delta: 1 -> -1  (i16, bytes 1-2)",
      "  ?? unexplained byte 4: 0x00 -> 0xab",
      "line 2: slot 0, no change",
      "2 writes, 1 named change, 1 unexplained byte, 0 contested slots, 0 warnings",
    ]
}

test "every run of unexplained bytes is listed, however many there are" {
  alternate = Word { limbs: [0x0001_0001_0001_0001; 4] }
  write = Write { line_number: 1, slot: Word.of(9), before: Word.of(0), after: alternate }
  var out = List<u8>()
  declared = layout.parse(`module A { x: u8 }`)
  totals =
    explain(declared, Keys.new(), [write], 0, Folds([], declared), piece => out.extend(piece))
  expect totals.unexplained_bytes == 16
  expect out.lines().map(line => line.utf8_lossy())[1..17]
    == List.filled_by(16, n => "  ?? unexplained byte {2 * n}: 0x00 -> 0x01")
}

test "a contested slot shows every claim, and counts once" {
  declared = `module A { x: u8, y: u8 } module B { list: [u8] } module C { votes: map<u8, u8> }`
  lines = report_for(declared, "", [("0", 0x105, 0x205), ("0", 0x205, 0x305)])
  expect lines[..6] == [
    "line 1: slot 0",
    "  !! contested: claimed by A and B and C",
    "  A.x: unchanged at 5  (u8, byte 0)",
    "  A.y: 1 -> 2  (u8, byte 1)",
    "  B.list.length: 261 -> 517  (u32, bytes 0-3)",
    "  C.votes: a map, which reserves this slot",
  ]
  expect lines.last()
    == "2 writes, 4 named changes, 0 unexplained bytes, 1 contested slot, 0 warnings"
}

// Names the key whose entry is at slot 0, in a map at slot 1.
fn forged_key() -> Text {
  "forged = {word.hex_of(mix.key_for(Word.of(1), Word.of(0)))}"
}

test "a forged key that lands on a variable of its own module is a contest" {
  declared = `module A { owner: u8, notes: map<bytes32, u8> }`
  expect report_for(declared, forged_key(), [("0", 1, 2)])[..4] == [
    "line 1: slot 0",
    "  !! contested: variables of A collide here",
    "  A.owner: 1 -> 2  (u8, byte 0)",
    "  A.notes[forged]: 1 -> 2  (u8, byte 0)",
  ]
}

test "a forged key that lands on a map's own slot is a contest" {
  declared = `module A { roles: map<address, bool>, notes: map<bytes32, u8> }`
  expect report_for(declared, forged_key(), [("0", 1, 2)]) == [
    "line 1: slot 0",
    "  !! contested: variables of A collide here",
    "  A.roles: a map, which reserves this slot",
    "  A.notes[forged]: 1 -> 2  (u8, byte 0)",
    "1 write, 1 named change, 0 unexplained bytes, 1 contested slot, 0 warnings",
  ]
}

test "an entry whose key isn't known is unexplained" {
  expect report_for(`module A { m: map<u8, u16> }`, "1", [("A.m[2]", 0, 0x1234)])[1]
    == "  ?? unexplained bytes 0-1: 0x0000 -> 0x1234"
}

test "an item beyond the lengths around its write gets a warning" {
  declared = `module A { list: [u8] }`
  expect report_for(declared, "", [("A.list[0]", 0, 0x07_06_00), ("0", 1, 2), ("0", 2, 1)])[1..4]
    == [
      "  A.list[1]: 0 -> 6  (u8, byte 1)",
      "  A.list[2]: 0 -> 7  (u8, byte 2)",
      "    !! item 2 is past the end: the array's length is at most 2",
    ]

  // Without a write to the length, nothing is known about it.
  expect report_for(declared, "", [("A.list[0]", 0, 0x07_06_00)])
    .all(line => not line.contains("!!"))
}

test "an outer array's length counts too" {
  expect report_for(`module A { grid: [[u8]] }`, "", [("0", 2, 3), ("A.grid[3][0]", 0, 1)])
    .has("    !! item 3 is past the end: the array's length is at most 3")
}

test "a write that doesn't start from the slot's last value gets a warning" {
  lines = report_for(`module A { x: u8 }`, "", [("0", 1, 2), ("0", 2, 3), ("0", 4, 5)])
  expect lines[6..] == [
    "  !! the old value isn't what line 2 left in this slot",
    "3 writes, 3 named changes, 0 unexplained bytes, 0 contested slots, 1 warning",
  ]
}

test "folding a map doesn't hide its forged entry on the owner" {
  declared = `module A { owner: u8, notes: map<bytes32, u8> }`
  expect report_for(declared, forged_key(), [("0", 1, 2)], folded: [each("A.notes", "A.owner")])
    == report_for(declared, forged_key(), [("0", 1, 2)])
}

test "a variable is only folded in the slots that aren't contested" {
  declared = `module A { pair: [u256; 2] } module B { x: u8, y: u8 }`
  expect report_for(declared, "", [("0", 1, 2), ("1", 1, 2)], folded: ["B.y", "A.pair"]) == [
    "line 1: slot 0",
    "  !! contested: claimed by A and B",
    "  A.pair[0]: 1 -> 2  (u256, bytes 0-31)",
    "  B.x: 1 -> 2  (u8, byte 0)",
    "  B.y: unchanged at 0  (u8, byte 1)",
    "folded A.pair: 1 change",
    "2 writes, 3 named changes, 0 unexplained bytes, 1 contested slot, 0 warnings",
  ]
}

test "an unexplained byte beside a folded change keeps its heading" {
  expect report_for(`module A { x: u8 }`, "", [("0", 0, 0x07_01)], folded: ["A.x"]) == [
    "line 1: slot 0",
    "  ?? unexplained byte 1: 0x00 -> 0x07",
    "folded A.x: 1 change",
    "1 write, 1 named change, 1 unexplained byte, 0 contested slots, 0 warnings",
  ]
}
