// What the index's tables say, and why they let a search skip slots.
part of written

spec fn are_rising(slots: [Word]) -> Bool {
  every j in 0..slots.size {
    every i in 0..j { slots[i].number() < slots[j].number() }
  }
}

spec fn are_starts(starts: [Int], size: Int) -> Bool {
  every j in 0..starts.size {
    0 <= starts[j] <= size and every i in 0..j { starts[i] <= starts[j] }
  }
}

spec fn run_of(positions: [Int], starts: [Int], index: Int) -> [Int] {
  require 0 <= index < starts.size - 1, are_starts(starts, positions.size)

  positions[starts[index]..starts[index + 1]]
}

// Whether `run` has the position of every write to `slot` and no other, in their order.
pub spec fn are_writes_to(slot: Word, run: [Int], all: [Write]) -> Bool {
  (every at, write in all {
    if write.slot == slot { run.has(at) }
  })
    and (every at in run { all.get(at) is some(write) and write.slot == slot })
    and every j in 0..run.size {
      every i in 0..j { run[i] < run[j] }
    }
}

// `order` has the writes' positions as they were sorted, and those to `slot` are at `from..to`.
proof fn a_run_has_its_writes(slot: Word, from: Int, to: Int, order: [Int], all: [Write]) {
  require 0 <= from <= to <= order.size
  require every at in 0..all.size { order.has(at) }
  require every i, at in order {
    all.get(at) is some(write) and (write.slot == slot) == (from <= i < to)
  }

  require every j in from..to {
    every i in from..j { order[i] < order[j] }
  }

  claim are_writes_to(slot, order[from..to], all)
}

spec fn bucket(slot: Word, shift: Shift) -> Int {
  opaque
  Int(slot.limbs[3] >> shift)
}

spec fn group_of(slot: Word, shift: Shift) -> Int { bucket(slot, shift) / 64 }

spec fn is_set(bits: [u64], at: Int) -> Bool {
  0 <= at < 64 * bits.size and ((bits[at / 64] >> (at % 64)) & 1) != 0
}

spec fn is_marked(live_buckets: [u64], slot: Word, shift: Shift) -> Bool {
  is_set(live_buckets, bucket(slot, shift))
    and is_set(live_buckets, bucket(slot.minus(Word.of(max_span)), shift))
}

spec fn are_group_starts(starts: [Int], slots: [Word], shift: Shift) -> Bool {
  every group, start in starts {
    0 <= start <= slots.size
      and every index, slot in slots { (index < start) == (group_of(slot, shift) < group) }
  }
}

proof fn groups_rise(low: Word, high: Word, shift: Shift) {
  claim if low.number() <= high.number() { group_of(low, shift) <= group_of(high, shift) }
}

proof fn span_starts_in_a_marked_bucket(first: Word, slot: Word, shift: Shift) {
  require slot.distance_from(first) < max_span
  claim bucket(first, shift) == bucket(slot, shift)
    or bucket(first, shift) == bucket(slot.minus(Word.of(max_span)), shift)
}
