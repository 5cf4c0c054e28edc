// Where the machine puts a struct's fields and an array's items. It only needs their sizes.
import ./word { ByteIndex, word_bytes }

// These are the machine's limits. Together they keep an item's distance from the first in an Int.
pub const max_slots = 1 << 30
pub const max_items = 1 << 32

// A small value takes part of a slot, and every other takes whole slots.
pub type ByteSize = Int
  where 1 <= it <= max_slots * word_bytes and (it < word_bytes or it % word_bytes == 0)

pub type ItemIndex = Int where 0 <= it < max_items
pub type ItemCount = Int where 1 <= it <= max_items

// `slot` counts from the first slot of the struct or the array.
pub data Position { slot: Int, offset: ByteIndex } where slot >= 0

pub spec fn Position.byte(self) -> Int { @slot * 32 + @offset }

pub spec fn stays_in_slot_or_starts_one(position: Position, size: Int) -> Bool {
  position.offset + size <= 32 or position.offset == 0
}

// The rule: a value takes the next free bytes if it fits in their slot, or else starts a new slot.
pub spec fn start_after(end: Int, size: Int) -> Int {
  if end % 32 == 0 or end % 32 + size <= 32 { end } else { end - end % 32 + 32 }
}

pub fn slots_for(size: ByteSize) -> Int { size.ceil_div(word_bytes) }

pub fn pack_fields(sizes: [ByteSize]) -> List<Position> {
  claim result.size == sizes.size
  claim if sizes.size > 0 { result[0].byte() == 0 }
  claim every i in 1..sizes.size {
    result[i].byte() == start_after(result[i - 1].byte() + sizes[i - 1], sizes[i])
  }

  // No byte has two owners, and no small field is split.
  claim every j in 0..sizes.size {
    every i in 0..j { result[i].byte() + sizes[i] <= result[j].byte() }
  }

  claim every i in 0..sizes.size { stays_in_slot_or_starts_one(result[i], sizes[i]) }

  var positions = List<Position>(), end = 0
  for size in sizes {
    start = if end % word_bytes + size <= word_bytes { end } else { end.round_up(word_bytes) }
    positions.push(Position { slot: start / word_bytes, offset: start % word_bytes })
    end = start + size
  }

  positions
}

pub fn item_position(size: ByteSize, index: ItemIndex) -> Position {
  claim stays_in_slot_or_starts_one(result, size)

  if size >= word_bytes {
    return Position { slot: index * (size / word_bytes), offset: 0 }
  }

  per_slot = word_bytes / size
  Position { slot: index / per_slot, offset: index % per_slot * size }
}

pub proof fn items_are_packed_like_fields(size: ByteSize, index: ItemIndex) {
  claim item_position(size, 0).byte() == 0
  claim if index > 0 {
    item_position(size, index).byte()
      == start_after(item_position(size, index - 1).byte() + size, size)
  }
}

pub proof fn items_never_overlap(size: ByteSize, earlier: ItemIndex, later: ItemIndex) {
  require earlier < later
  claim item_position(size, earlier).byte() + size <= item_position(size, later).byte()
}

pub fn slots_for_items(size: ByteSize, count: ItemCount) -> Int {
  // They hold every item, and none of them is spare.
  claim every index: ItemIndex {
    if index < count { item_position(size, index).slot + slots_for(size) <= result }
  }

  claim (result - 1) * 32 < item_position(size, count - 1).byte() + size

  item_position(size, count - 1).slot + slots_for(size)
}

// The items that have bytes in an array's slot, from the first up to but not including the second.
pub fn items_in_slot(size: ByteSize, count: ItemCount, slot: Int) -> (Int, Int) {
  require 0 <= slot < slots_for_items(size, count)
  claim 0 <= result.0 and result.1 <= count
  claim every index: ItemIndex {
    (result.0 <= index < result.1)
      == (index < count and 0 <= slot - item_position(size, index).slot < slots_for(size))
  }

  if size >= word_bytes {
    index = slot / (size / word_bytes)
    return (index, index + 1)
  }

  per_slot = word_bytes / size
  (slot * per_slot, min((slot + 1) * per_slot, count))
}

test "small fields share a slot until one doesn't fit" {
  expect pack_fields([20, 1, 11, 1, 32, 16, 17, 64, 1]).map(at => (at.slot, at.offset))
    == [(0, 0), (0, 20), (0, 21), (1, 0), (2, 0), (3, 0), (4, 0), (5, 0), (7, 0)]
}

test "three 10-byte items go in a slot" {
  expect item_position(10, 5) == Position { slot: 1, offset: 20 }
  expect slots_for_items(10, 7) == 3
  expect items_in_slot(10, 7, 1) == (3, 6)
  expect items_in_slot(10, 7, 2) == (6, 7)
}

test "the largest array's last item has a position" {
  expect slots_for_items(max_slots * word_bytes, max_items) == 1 << 62
}
