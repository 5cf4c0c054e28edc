fn writes_to(names: [Str], declared: Layout) -> List<Write> {
  List.filled_by(names.size, at => {
    slot = routes.parse(names[at], declared, Keys.new()).place.slot
    Write { line_number: at + 1, slot, before: Word.of(0), after: Word.of(0) }
  })
}

test "each round is told of the keys so far, including the last one" {
  declared = layout.parse(`module A { next: map<u8, map<u8, u8>> }`)
  all = writes_to(["A.next[2][3]", "A.next[1][2]", "A.next[1][4]"], declared)
  var listed = Keys.new(), rounds = List<List<Int>>()
  listed.add_line("1")
  findings = find(declared, listed, all, 0, known => {
    rounds.push(known.all.filter_map(key => key.to_int()))
  })

  expect rounds == [[1], [1, 2, 4], [1, 2, 4, 3]]
  expect findings.known.all.size == 4
}
