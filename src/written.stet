// The slots that were written, indexed so that a search can ask about millions of others.
import ./packing
import ./word { Word }
import ./writes { Write }

part proofs/written

// The most slots that a search asks about at once, which is the longest array and then a module.
pub const max_span = packing.max_slots * packing.max_items + packing.max_slots

// A slot's top bits choose its bucket. Every 64 buckets are a group, whose bits fill one u64.
const bucket_in_group_bits = 6
const min_group_bits = 10
const limb_bits = 64

pub type WrittenSlots {
  pub readonly writes: [Write],
  pub readonly slots: List<Word>,  // Sorted, with no repeats. Other modules name one by its index.
  pub readonly slot_of_write: List<Int>,
  positions: List<Int>,  // Those of the writes, in a run for each slot.
  run_starts: List<Int>,
  bucket_shift: Shift,
  live_buckets: List<u64>,  // A clear bit means that no span from that bucket has a written slot.
  group_starts: List<Int>,
}
  // Every write's slot is here, and its run has just its own writes.
  claim @slot_of_write.size == @writes.size
  claim every at, write in @writes { @slots.get(@slot_of_write[at]) == write.slot }
  claim @run_starts.size == @slots.size + 1 and are_starts(@run_starts, @positions.size)
  claim every index, slot in @slots {
    are_writes_to(slot, run_of(@positions, @run_starts, index), @writes)
  }
  claim are_rising(@slots)
  claim every slot in @slots { is_marked(@live_buckets, slot, @bucket_shift) }
  claim are_group_starts(@group_starts, @slots, @bucket_shift)

type Shift = Int where 1 <= it <= 48

// The written slot at `index` is `distance` slots into a span.
pub data Nearby { index: Int, distance: Int }

inline fn bucket_of(slot: Word, shift: Shift) -> Int { Int(slot.limbs[3] >> shift) }

inline fn has_bit(bits: [u64], at: Int) -> Bool { ((bits[at >> 6] >> (at & 63)) & 1) != 0 }

pub fn WrittenSlots.new(all: [Write]) -> WrittenSlots {
  claim result.writes == all

  var order = List.filled_by(all.size, at => at)
  order.sort_with((a, b) => all[a].slot.is_below(all[b].slot))
  prove every j in 0..order.size {
    every i in 0..j {
      if all[order[i]].slot == all[order[j]].slot { order[i] < order[j] }
    }
  }

  var slots = List<Word>(), slot_of_write = List.filled(all.size, 0), run_starts = List<Int>()
  for done, at in order {
    invariant slot_of_write.size == all.size and are_rising(slots)
    invariant if done == 0 { slots.size == 0 } else { slots.last() == all[order[done - 1]].slot }
    invariant every i in 0..done { slots.get(slot_of_write[order[i]]) == all[order[i]].slot }

    invariant run_starts.size == slots.size
    invariant are_starts(run_starts, done)
    invariant every i in 0..done {
      every index, slot in slots {
        (all[order[i]].slot == slot)
          == (run_starts[index] <= i and i < (run_starts.get(index + 1) else done))
      }
    }

    write = all[at]
    if slots.last() != write.slot {
      proof word.number_decides_word(slots.last() else write.slot, write.slot)
      slots.push(write.slot)
      run_starts.push(done)
    }

    slot_of_write[at] = slots.size - 1
  }

  run_starts.push(order.size)
  prove every index, slot in slots {
    are_writes_to(slot, run_of(order, run_starts, index), all)
  } by {
    a_run_has_its_writes(slot, run_starts[index], run_starts[index + 1], order, all)
  }

  // With a group for each top limb, at most about one bucket in 64 is live. An array's slots share
  // one, so a long array doesn't push the table out of the processor's cache.
  group_bits = max(u64(count_top_limbs(slots)).bit_width(), min_group_bits)

  // Shifting the top limb by this leaves a group's number, followed by a bucket's within it.
  bucket_shift = limb_bits - group_bits - bucket_in_group_bits
  live_buckets = mark_buckets(slots, 1 << group_bits, bucket_shift)
  group_starts = find_group_starts(slots, 1 << group_bits, bucket_shift)
  WrittenSlots {
    writes: all,
    slots,
    slot_of_write,
    positions: order,
    run_starts,
    bucket_shift,
    live_buckets,
    group_starts,
  }
}

fn count_top_limbs(slots: [Word]) -> Size {
  var count = min(slots.size, 1)
  for at in 1..slots.size {
    if slots[at].limbs[3] != slots[at - 1].limbs[3] { count += 1 }
  }

  count
}

fn mark_buckets(slots: [Word], groups: Int, shift: Shift) -> List<u64> {
  claim every slot in slots { is_marked(result, slot, shift) }

  var live_buckets = List.filled(groups, u64(0))
  for at, slot in slots {
    invariant every done in slots[..at] { is_marked(live_buckets, done, shift) }

    // A span is far shorter than a bucket, so it can only reach in from the one before.
    set_bit(edit live_buckets, bucket_of(slot, shift))
    set_bit(edit live_buckets, bucket_of(slot.minus(Word.of(max_span)), shift))
  }

  live_buckets
}

fn set_bit(edit bits: List<u64>, at: Size) {
  claim is_set(bits, at)
  claim every other: Int {
    if is_set(old bits, other) { is_set(bits, other) }
  }

  bits[at >> 6] |= u64(1) << (at & 63)
}

fn find_group_starts(slots: [Word], groups: Int, shift: Shift) -> List<Int> {
  proved require are_rising(slots)
  claim are_group_starts(result, slots, shift)

  var starts = List<Int>(), next = 0
  for group in 0..groups + 1 {
    while next < slots.size and bucket_of(slots[next], shift) / 64 < group {
      invariant 0 <= next <= slots.size and every i in 0..next { group_of(slots[i], shift) < group }

      next += 1
    }

    prove every i in next..slots.size { group_of(slots[i], shift) >= group } by {
      groups_rise(slots[next], slots[i], shift)
    }

    starts.push(next)
  }

  starts
}

// A quick test, which rules out most slots as the start of a value that was written.
pub inline fn WrittenSlots.may_follow(self, first: Word) -> Bool {
  claim result or every slot in @slots { slot.distance_from(first) >= max_span }

  prove every slot in @slots {
    if slot.distance_from(first) < max_span { is_set(@live_buckets, bucket(first, @bucket_shift)) }
  } by {
    span_starts_in_a_marked_bucket(first, slot, @bucket_shift)
  }

  has_bit(@live_buckets, bucket_of(first, @bucket_shift))
}

// The number of written slots that are below `slot`.
fn WrittenSlots.count_below(self, slot: Word) -> Int {
  claim 0 <= result <= @slots.size
  claim every index, other in @slots { (index < result) == (other.number() < slot.number()) }

  group = bucket_of(slot, @bucket_shift) / 64
  prove every other in @slots {
    (other.number() >= slot.number() or group_of(other, @bucket_shift) <= group)
      and (other.number() < slot.number() or group_of(other, @bucket_shift) >= group)
  } by {
    groups_rise(other, slot, @bucket_shift)
  }

  from = @group_starts[group]
  from + @slots[from..@group_starts[group + 1]].partition_point(other => other.is_below(slot))
}

// Lists the written slots among the `count` from `first` on.
pub fn WrittenSlots.within(self, first: Word, count: Int) -> List<Nearby> {
  require count <= max_span
  claim every index, slot in @slots {
    if slot.distance_from(first) < count {
      any near in result {
        near.index == index and near.distance == slot.distance_from(first)
      }
    }
  }

  claim every near in result {
    @slots.get(near.index) is some(slot)
      and near.distance == slot.distance_from(first)
      and near.distance < count
  }

  var found = List<Nearby>()
  if not @may_follow(first) { return found }
  start = @count_below(first)
  for at in start..start + @slots.size {
    invariant found.size == at - start
    invariant every i, near in found {
      near.index == (if start + i < @slots.size { start + i } else { start + i - @slots.size })
        and near.distance == @slots[near.index].distance_from(first)
        and near.distance < count
    }

    // The span may wrap around to slot 0.
    index = if at < @slots.size { at } else { at - @slots.size }
    distance = @slots[index].minus(first).to_int() else break
    if distance >= count { break }
    found.push(Nearby { index, distance })
  }

  prove every index, slot in @slots {
    spec rank = if index >= start { index - start } else { index + @slots.size - start }
    if slot.distance_from(first) < count { rank < found.size and found[rank].index == index }
  }

  found
}

// The positions of the writes to `slot`, in their order.
pub fn WrittenSlots.positions_of(self, slot: Word) -> [Int] {
  claim are_writes_to(slot, result, @writes)

  near = @within(slot, 1).first() else return []
  @positions[@run_starts[near.index]..@run_starts[near.index + 1]]
}
