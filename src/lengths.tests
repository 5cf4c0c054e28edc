fn change(slot: u64, before: u64, after: u64) -> Write {
  Write { line_number: 1, slot: Word.of(slot), before: Word.of(before), after: Word.of(after) }
}

// The length is only the low four bytes, so the last write takes it from 2 to 3.
const changes = [change(7, 9, 4), change(1, 0, 99), change(7, 4, 2), change(7, 2, 0x1_0000_0003)]

test "an array's history has just its own lengths, in order" {
  expect history(Word.of(7), WrittenSlots(changes)).map(each => (each.before, each.after))
    == [(9, 4), (4, 2), (2, 3)]
  expect history(Word.of(6), WrittenSlots(changes)).is_empty()
}

test "only the two writes around a position count" {
  written = WrittenSlots(changes)
  for (at, longest) in [(0, 9), (2, 9), (3, 4), (4, 3)] {
    expect longest_around(Word.of(7), at, written) == u32(longest)
    expect longest_around(Word.of(6), at, written) is none
  }
}
