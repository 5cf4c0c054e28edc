// What the writes show of a growing array's length. Any write to the array's own slot shows two:
// the old length and the new one.
import ./shapes
import ./word { Word }
import ./writes { Write }
import ./written { WrittenSlots }

pub data LengthChange { before: u32, after: u32 }

fn LengthChange.new(write: Write) -> LengthChange {
  LengthChange { before: shapes.length_in(write.before), after: shapes.length_in(write.after) }
}

// The lengths in each write to the array at `slot`, in their order.
pub fn history(slot: Word, written: WrittenSlots) -> List<LengthChange> {
  claim every write in written.writes {
    if write.slot == slot { result.has(LengthChange(write)) }
  }

  claim every change in result {
    any write in written.writes { write.slot == slot and change == LengthChange(write) }
  }

  written.positions_of(slot).map(at => LengthChange(written.writes[at]))
}

// Whether the write at `other` is the last to `slot` before position `at`, or the first from it on.
spec fn is_around(other: Int, slot: Word, at: Int, all: [Write]) -> Bool {
  all.get(other)?.slot == slot and every between, write in all {
    if other < between < at or at <= between < other { write.slot != slot }
  }
}

// Whether `length` is the greatest of the old and new lengths in those writes. There has to be one.
pub spec fn is_longest_around(length: Int, slot: Word, at: Int, all: [Write]) -> Bool {
  (any other, write in all {
    is_around(other, slot, at, all) and longest_in(write) == length
  })
    and every other, write in all {
      if is_around(other, slot, at, all) { longest_in(write) <= length }
    }
}

spec fn longest_in(write: Write) -> Int {
  max(shapes.length_in(write.before), shapes.length_in(write.after))
}

// The greatest length in the last write to `slot` before position `at`, and the first from it on.
pub fn longest_around(slot: Word, at: Int, written: WrittenSlots) -> u32? {
  claim every length: Int {
    (result is some(longest) and longest == length)
      == is_longest_around(length, slot, at, written.writes)
  }

  positions = written.positions_of(slot)
  next = positions.partition_point(other => other < at)
  earlier = positions.get(next - 1).map(other => greater_length(written.writes[other]))
  later = positions.get(next).map(other => greater_length(written.writes[other]))
  if earlier is some(a) and later is some(b) { max(a, b) } else { earlier else later }
}

fn greater_length(write: Write) -> u32 {
  max(shapes.length_in(write.before), shapes.length_in(write.after))
}
