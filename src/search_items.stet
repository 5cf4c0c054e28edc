// Picks the items of a growing array to search inside, since there are too many to try them all.
part of search

fn Search.likely_items(edit self, slot: Word, first: Word, items: Items) -> List<(Int, Int)> {
  proved require first == mix.first_item(slot) and items.count == packing.max_items
  claim @continues(old self)
  claim every index: ItemIndex {
    if @scope().is_likely(slot, items, index) { covers(result, index) }
  }

  var ranges: List<(Int, Int)> = [(0, @reach)]
  ranges.extend(single_items(@known_lists.indexes))
  ranges.extend(@recall_hinted_items(slot, first, items))
  ranges
}

// The items that the writes point to: those just below a length, and those that were written.
fn Search.hinted_items(self, slot: Word, first: Word, items: Items) -> List<(Int, Int)> {
  proved require first == mix.first_item(slot) and items.count == packing.max_items
  claim has_hinted_items(result, slot, items.shape.size, @scope())

  @last_items(slot) + @written_items(first, items)
}

fn single_items(indexes: [ItemIndex]) -> List<(Int, Int)> {
  claim every index in indexes { covers(result, index) }

  indexes.map(index => (Int(index), index + 1))
}

fn Search.last_items(self, slot: Word) -> List<(Int, Int)> {
  claim every index: ItemIndex {
    if @scope().is_near_an_end(slot, index) { covers(result, index) }
  }

  var ranges = List<(Int, Int)>()
  history = lengths.history(slot, @written)
  for at, each in history {
    invariant ranges.size == 2 * at and every i in 0..at {
      ranges[2 * i] == (max(history[i].before - @reach, 0), Int(history[i].before))
        and ranges[2 * i + 1] == (max(history[i].after - @reach, 0), Int(history[i].after))
    }

    ranges.push((max(Int(each.before) - @reach, 0), Int(each.before)))
    ranges.push((max(Int(each.after) - @reach, 0), Int(each.after)))
  }

  ranges
}

fn Search.written_items(self, first: Word, items: Items) -> List<(Int, Int)> {
  proved require items.count == packing.max_items
  claim every index: ItemIndex {
    if @scope().is_written(first, items, index) { covers(result, index) }
  }

  ranges = @written.within(first, items.slots()).map(near => {
    packing.items_in_slot(items.shape.size, items.count, near.distance)
  })

  prove every index: ItemIndex {
    every write in @written.writes {
      if write.slot.distance_from(item_slot(first, items, index)) < items.shape.slots() {
        covers(ranges, index)
      }
    }
  } by {
    distances_add(first, packing.item_position(items.shape.size, index).slot, write.slot)
  }

  ranges
}
