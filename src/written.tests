// Slots gather around the places where a span crosses a bucket or a group, or wraps around.
table Edge | top: u64 {
  zero     | 0
  bucket   | 1 << 48
  group    | 1 << 54
}

type Near = Int where 0 <= it < 8
data Spot { edge: Edge, near: Near }

fn Spot.slot(self) -> Word {
  Word { limbs: [0, 0, 0, @edge.top] }.minus(Word.of(4)).plus(@near)
}

fn found_within(index: WrittenSlots, first: Word, count: Int) -> List<(Word, Int)> {
  index.within(first, count).map(near => (index.slots[near.index], near.distance))
}

test "it finds what trying every slot would" (spots: List<Spot>, first: Spot, count: Near) {
  slots = spots.map(spot => spot.slot())
  index = WrittenSlots(writes.blanks_at(slots))
  expect index.slot_of_write.map(at => index.slots[at]) == slots

  span = List.filled_by(count, distance => (first.slot().plus(distance), distance))
  expect found_within(index, first.slot(), count) == span.filter(((slot, _)) => slots.has(slot))
}

test "the longest span reaches in from another bucket" {
  slot = Word { limbs: [0, 0, 0, each(Edge.all).top] }
  index = WrittenSlots(writes.blanks_at([slot]))
  expect found_within(index, slot.minus(Word.of(max_span - 1)), max_span) == [(slot, max_span - 1)]
  expect found_within(index, slot.minus(Word.of(max_span)), max_span).is_empty()
}
