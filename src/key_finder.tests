fn writes_to(names: [Str], declared: Layout) -> List<Write> {
  List.filled_by(names.size, at => {
    slot = routes.slot_of(names[at], declared)
    Write { line_number: at + 1, slot, before: Word.of(0), after: Word.of(0) }
  })
}

test "each round is told of the keys so far, including the last one" {
  declared = layout.parse(`module A { next: map<u8, map<u8, u8>> }`)
  all = writes_to(["A.next[2][3]", "A.next[1][2]", "A.next[1][4]"], declared)
  var rounds = List<List<Int>>()
  found = find(declared, keys.keys_of("1"), all, 0, known => {
    rounds.push(known.all.filter_map(key => key.to_int()))
  })

  expect rounds == [[1], [1, 2, 4], [1, 2, 4, 3]]
  expect found.known.all.size == 4
}

// What `keys` prints, with one listed key. It's `forged`, and puts its entry in `map` at `target`.
fn printed(declared: Layout, names: [Str], map: Str, target: Word) -> List<Text> {
  forged = mix.key_for(routes.slot_of(map, declared), target)
  listed = keys.keys_of("forged = {word.decimal_of(forged)}")
  found = find(declared, listed, writes_to(names, declared), 0, _ => {})
  found.keys_file(declared).lines().map(each => copy each)
}

test "no key is taken from a slot that the same round finds a claim on" {
  declared = layout.parse(`
    module A { ids: map<u8, u8>, next: map<u8, map<u8, u8>>, notes: map<u8, map<bytes32, u8>> }
    `)
  target = routes.slot_of("A.next[1][2]", declared)
  expect printed(declared, ["A.ids[1]", "A.next[1][2]"], "A.notes[1]", target)
    == ["1  # line 1: A.ids[1]"]
  expect printed(declared, ["A.ids[1]", "A.next[1][2]"], "A.notes[9]", target)
    == ["1  # line 1: A.ids[1]", "2  # line 2: A.next[1][2]"]
}

test "an entry inside a listed key's is named before the found key's own, as explain lists them" {
  declared = layout.parse(`module A { m: map<bytes32, map<u8, u8>> }`)
  expect printed(declared, ["A.m[7]"], "A.m", Word.of(0)) == ["7  # line 1: A.m[forged][7]"]
}

test "a slot that several keys fit is settled by a key that's found elsewhere" {
  declared = layout.parse(`module A { pairs: map<address, [u256; 2]>, seen: map<address, bool> }`)
  pair = "A.pairs[0xc0ffee00000000000000000000000000000000c1][1]"
  seen = "A.seen[0xc0ffee00000000000000000000000000000000c1]"
  lines = [[pair].list(), [pair, seen].list()].map(names => {
    find(declared, Keys.new(), writes_to(names, declared), 0, _ => {}).keys_file(declared)
  })

  expect lines[0] == "# ?? line 1: 2 keys fit\n"
  expect lines[1] == "0xc0ffee00000000000000000000000000000000c1  # line 2: {seen}\n"
}

test "keys that fit in different rounds are counted together" {
  declared = layout.parse(`
    module A { ids: map<u8, u8>, pairs: map<address, [u256; 2]> }
    module B at 9 { later: map<u8, map<bytes32, map<address, [u256; 3]>>> }
    `)
  names = ["A.ids[1]", "A.pairs[0xc0ffee00000000000000000000000000000000c1][1]"]
  expect printed(declared, names, "B.later[1]", Word.of(1))
    == ["1  # line 1: A.ids[1]", "# ?? line 2: 3 keys fit"]
}

test "a round doesn't look through types that the search never enters" {
  var text = `struct S0 { x: u8 }`
  for n in 0..45 { text.add(" struct S{n + 1} \{ a: [S{n}], b: [S{n}] }") }

  (reach, deep) = each((0, "S45"), (100, "map<u8, S45>"))
  declared = layout.parse(text + " module A \{ seen: map<address, bool>, deep: [{deep}; 2] }")
  all = writes_to(["A.seen[0xc0ffee00000000000000000000000000000000c1]"], declared)
  expect find(declared, Keys.new(), all, reach, _ => {}).known.all.size == 1
}

test "a later round goes back into an old item for a new key, wherever the writes point to it" {
  declared = layout.parse(`
    struct Round { total: u256, paid: map<address, map<address, u8>> }
    module A { seen: map<address, bool>, rounds: [Round] }
    `)
  users = ["a1", "b2", "c3"].map(tail => "0xc0ffee00000000000000000000000000000000{tail}")
  names = [
    "A.seen[{users[0]}]",
    "A.rounds[900].paid[{users[0]}][{users[1]}]",
    "A.rounds[700].paid[{users[1]}][{users[2]}]",
  ]

  var all = writes_to([names[0], names[1], names[2], "A.rounds[900].total", "A.rounds"], declared)
  all[4].after = Word.of(701)
  expect find(declared, Keys.new(), all, 1, _ => {}).keys_file(declared)
    == List.filled_by(3, at => "{users[at]}  # line {at + 1}: {names[at]}\n").join("")
}
