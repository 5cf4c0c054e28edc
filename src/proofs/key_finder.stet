// The terms that the rounds use in their claims.
part of key_finder

spec fn FoundKey.derives(self, slot: Word, declared: Layout) -> Bool {
  @entry.steps.last() == :key(@key)
    and @entry.locate(declared) is some(place)
    and place.covers(slot)
}

spec fn Finder.has_same_inputs(self, earlier: Finder) -> Bool {
  identical(@written, earlier.written) and identical(@declared, earlier.declared)
}

// Whether the key derives the slot at `index`, and no other fits it through any of its maps.
spec fn Finder.only_fits(self, found: FoundKey, index: Int) -> Bool {
  @written.slots.get(index) is some(slot) and found.derives(slot, @declared) and every key: Word {
    (key == found.key)
      == any map in @slots[index].maps { key_fit.fits(key, slot, map.value, @written) }
  }
}

spec fn are_joined(known: Keys, listed: Keys, found: [FoundKey]) -> Bool {
  (every each in found { known.all.has(each.key) and not listed.all.has(each.key) })
    and (every key in listed.all { known.all.has(key) })
    and every key in known.all {
      listed.all.has(key) or any each in found { each.key == key }
    }
}
