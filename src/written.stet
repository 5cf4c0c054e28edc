// The slots that were written, indexed so that a search can ask about millions of others.
import ./packing
import ./shapes
import ./word { Word }
import ./writes { Write }

// The most slots that one value or array can span.
const max_span = packing.max_slots * packing.max_items

// A slot's top bits choose its bucket, and every 64 buckets are a group.
pub type WrittenSlots {
  pub readonly slots: List<Word>,  // Sorted, with no repeats. Other modules name one by its index.
  pub readonly slot_of_write: List<Int>,
  lengths: List<u32>,  // Each old and new value, read as an array's length, in the slots' order.
  length_starts: List<Int>,
  bucket_shift: Int,
  live_buckets: List<u64>,  // A clear bit means that no span from that bucket has a written slot.
  group_starts: List<Int>,
}

pub fn WrittenSlots.new(all: [Write]) -> WrittenSlots {
  var order = List.filled_by(all.size, at => at)
  order.sort_with((a, b) => all[a].slot.is_below(all[b].slot))

  var slots = List<Word>(), slot_of_write = List.filled(all.size, 0)
  var lengths = List<u32>(), length_starts = List<Int>()
  for at in order {
    write = all[at]
    if slots.last() != write.slot {
      slots.push(write.slot)
      length_starts.push(lengths.size)
    }

    slot_of_write[at] = slots.size - 1
    lengths.extend([shapes.length_in(write.before), shapes.length_in(write.after)])
  }

  length_starts.push(lengths.size)
  for index in 0..slots.size {
    lengths[length_starts[index]..length_starts[index + 1]].sort()
  }

  // With a group for each slot, at most about one bucket in 64 is live.
  group_bits = max(u64(slots.size).bit_width(), 10)
  bucket_shift = 64 - 6 - group_bits
  var live_buckets = List.filled(1 << group_bits, u64(0))
  var group_starts = List.filled((1 << group_bits) + 1, 0)
  for slot in slots {
    // A span is far shorter than a bucket, so it can only reach in from the one before.
    for start in [slot, slot.minus(Word.of(max_span))] {
      bucket = Int(start.limbs[3] >> bucket_shift)
      live_buckets[bucket / 64] |= u64(1) << (bucket % 64)
    }

    group_starts[Int(slot.limbs[3] >> bucket_shift) / 64 + 1] += 1
  }

  for group in 1..group_starts.size { group_starts[group] += group_starts[group - 1] }
  WrittenSlots {
    slots,
    slot_of_write,
    lengths,
    length_starts,
    bucket_shift,
    live_buckets,
    group_starts,
  }
}

// A quick test, which rules out most slots as the start of a value that was written.
pub inline fn WrittenSlots.may_follow(self, first: Word) -> Bool {
  bucket = Int(first.limbs[3] >> @bucket_shift)
  ((@live_buckets[bucket >> 6] >> (bucket & 63)) & 1) != 0
}

// Visits each written slot among the `count` from `first` on, with its index and its distance.
pub fn WrittenSlots.each_within(self, first: Word, count: Int, visit: fn(Int, Int)) {
  require count <= max_span

  if not @may_follow(first) { return }
  group = Int(first.limbs[3] >> @bucket_shift) / 64
  from = @group_starts[group]
  var index = from + @slots[from..@group_starts[group + 1]].partition_point(s => s.is_below(first))
  for _ in 0..@slots.size {
    if index == @slots.size { index = 0 }  // The span may wrap around to slot 0.
    distance = @slots[index].minus(first).to_int() else return
    if distance >= count { return }
    visit(index, distance)
    index += 1
  }
}

// Every length that the writes show for the growing array at `slot`, from the shortest up.
pub fn WrittenSlots.lengths_at(self, slot: Word) -> [u32] {
  var from = 0, to = 0
  @each_within(
    slot,
    1,
    (index, _) => (from, to) = (@length_starts[index], @length_starts[index + 1]),
  )
  @lengths[from..to]
}
