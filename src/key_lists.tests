import ./keys { keys_of }

const byte = Scalar { kind: :unsigned, width: 1 }
const bool = Scalar { kind: :boolean, width: 1 }

test "lists that were already made gain just the new keys that fit, and a bool is tried once" {
  first = keys_of("7\n300").all
  var lists = KeyLists(first)
  expect lists.to_try(byte, first).value == [Word.of(7)]
  expect lists.to_try(bool, first).value == [Word.of(0), Word.of(1)]

  added = keys_of("1\n-1\n256").all
  all = first.union(added)
  lists.extend(added, proof_only(all))
  expect lists.indexes == [7, 300, 1, 256]
  expect lists.to_try(byte, all).value == [Word.of(7), Word.of(1)]
  expect lists.to_try(bool, all).value == [Word.of(0), Word.of(1)]
}
