// Lemmas about which written slots an entry holds.
part of key_fit

spec fn Cluster.is_around(self, slot: Word, written: WrittenSlots) -> Bool {
  0 <= @below < 256
    and 0 <= @above < 256
    and (@above == 0 or any other in written.slots { other.distance_from(slot) == @above })
    and (@below == 0 or any other in written.slots { slot.distance_from(other) == @below })
    and every other in written.slots {
      (other.distance_from(slot) >= 256 or other.distance_from(slot) <= @above)
        and (slot.distance_from(other) >= 256 or slot.distance_from(other) <= @below)
    }
}

proof fn distances_shift(slot: Word, start: Word) {
  spec offset = slot.distance_from(start)

  require offset < 256

  claim every other: Word {
    spec distance = other.distance_from(start)
    (if other.distance_from(slot) < 256 or offset <= distance < 512 {
      distance == offset + other.distance_from(slot)
    })
  }

  claim every other: Word {
    spec distance = other.distance_from(start)
    (if slot.distance_from(other) <= offset or distance <= offset {
      distance == offset - slot.distance_from(other)
    })
  }

  claim every other: Word {
    if offset < slot.distance_from(other) < 256 { other.distance_from(start) > 512 }
  }
}

proof fn Cluster.decides_fit(self, slot: Word, map: ReachedMap, written: WrittenSlots) {
  require @is_around(slot, written)
  claim every key: Word {
    fits(key, slot, map, written)
      == (map.entry_slots <= 256
        and is_believable(key, map.key_type)
        and @below <= slot.distance_from(map.mixer.entry(key)) < map.entry_slots - @above)
  } by {
    if slot.distance_from(map.mixer.entry(key)) < 256 {
      distances_shift(slot, map.mixer.entry(key))
    }
  }
}
