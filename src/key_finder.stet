// Finds the map keys that the writes use, a round at a time, and writes them as a keys file.
import ./key_fit
import ./keys { Keys }
import ./layout { Layout }
import ./mix { Fingerprint }
import ./routes { Route }
import ./search { Hits, IncrementalSearch, Reach, ReachedMap, Scope }
import ./shapes { Scalar }
import ./word { Word }
import ./writes { Write }
import ./written { WrittenSlots }

part proofs/key_finder

type FoundKey { key: Word, key_type: Scalar, entry: Route, line_number: Int }

// Works the entry out again from its module's base, as a report does for each name.
fn FoundKey.new(
  key: Word,
  map: ReachedMap,
  slot: Word,
  line_number: Int,
  declared: Layout,
) -> FoundKey {
  claim result.key == key and result.derives(slot, declared)

  var entry = copy map.route
  entry.steps.push(:key(key))
  place = entry.locate(declared) else panic("a found key's entry can be followed")
  if not place.has_slot(slot) { panic("a found key missed its slot") }
  FoundKey { key, key_type: map.key_type, entry, line_number }
}

pub type FoundKeys {
  pub readonly known: Keys,  // The listed keys, and then the found ones in the order printed.
  found: List<FoundKey>,
  unclaimed: List<Slot>,
}

// What the rounds so far have shown of a written slot.
type Slot {
  line_number: Int,                     // That of its first write.
  maps: List<Frozen<ReachedMap>> = [],  // The reached maps that might have a key for it.
  fitting_keys: Int = 0,
}

type Finder {
  declared: read Layout,
  written: read WrittenSlots,
  slots: List<Slot>,  // In the order of the written slots.
  slots_by_fingerprint: Map<Fingerprint, List<Int>>,
}
  claim @slots.size == @written.slots.size

fn Finder.new(declared: Layout, all: [Write], written: WrittenSlots) -> Finder {
  var slots = List.filled(written.slots.size, Slot { line_number: 0 })
  for at, index in reverse written.slot_of_write { slots[index].line_number = all[at].line_number }
  slots_by_fingerprint = group_by_fingerprint(written.slots)
  Finder { declared, written, slots, slots_by_fingerprint }
}

// `before_round` is given the keys that each round is about to search with, the newest last.
pub fn find(
  declared: Layout,
  listed: Keys,
  all: [Write],
  reach: Reach,
  before_round: fn(Keys),
) -> FoundKeys {
  // The keys are the listed ones and those that get a line, which weren't listed.
  claim are_joined(result.known, listed, result.found)

  // Whatever the listed keys lead to, a report with the found ones has to show too.
  spec first = Scope { known: listed, writes: all, reach }
  spec last = Scope { known: result.known, writes: all, reach }
  claim every route: Route {
    every slot: Word {
      if first.has(route, slot, declared) { last.has(route, slot, declared) }
    }
  }

  written = WrittenSlots(all)
  var finder = Finder(declared, all, written)
  wanted_maps = Set.of(finder.slots_by_fingerprint.keys())
  var searcher = IncrementalSearch(written, listed, reach, wanted_maps)
  var found = List<FoundKey>()
  loop {
    invariant identical(finder.written, written) and identical(finder.declared, declared)
    invariant identical(searcher.written, written) and searcher.is_ready(declared)
    invariant Scope { known: listed, writes: all, reach }.is_within(searcher.scope())
    invariant are_joined(searcher.known, listed, found)

    before_round(searcher.known)
    fitted = finder.run_round(edit searcher)
    new_keys = add_new(take fitted, searcher.known, edit found)
    if new_keys.is_empty() {
      proof search.more_keys_lose_no_variable(
        Scope { known: listed, writes: all, reach },
        searcher.scope(),
        declared,
      )
      unclaimed = finder.unclaimed(searcher.hits)
      return FoundKeys { known: searcher.known, found, unclaimed }
    }

    searcher.begin_next_round(new_keys)
  }
}

// Returns the keys that weren't known. One may have fitted several slots, but only gets one line.
fn add_new(take fitted: List<FoundKey>, known: Keys, edit found: List<FoundKey>) -> Set<Word> {
  claim every key in result {
    any each in found { each.key == key }
  }

  claim every key in result {
    any each in old fitted { each.key == key }
  }

  claim (old found).is_prefix_of(found)
  claim every each in found[(old found).size..] {
    result.has(each.key) and not known.all.has(each.key)
  }

  var added = Set<Word>()
  for each in take fitted {
    if not known.all.has(each.key) and added.add(each.key) { found.push(each) }
  }

  added
}

fn Finder.run_round(edit self, edit searcher: IncrementalSearch) -> List<FoundKey> {
  proved require searcher.is_ready(@declared) and identical(searcher.written, @written)
  claim @has_same_inputs(old self)

  spec scope = (old searcher).scope()
  claim identical(searcher.scope(), scope) and identical(searcher.written, @written)
  claim searcher.is_finished(@declared)

  // A key is only found for a written slot that no variable in scope has.
  claim every each in result {
    any slot in @written.slots {
      each.derives(slot, @declared) and every route: Route { not scope.has(route, slot, @declared) }
    }
  }

  maps = searcher.run_round(@declared)
  @lone_fits(@note_maps(maps, searcher.hits))
}

// Returns the unclaimed slots that gained a map, by line. No other slot can have gained a key.
fn Finder.note_maps(edit self, maps: [ReachedMap], hits: Hits) -> List<Int> {
  claim @has_same_inputs(old self)
  claim every index in result {
    every route: Route { not hits.has(index, route, 0) }
  }

  var changed = Set<Int>()
  for map in maps {
    invariant @has_same_inputs(old self) and every each in changed {
      every route: Route { not hits.has(each, route, 0) }
    }

    shared = Frozen.of(map)
    group = @slots_by_fingerprint.get(map.mixer.fingerprint()) else panic("the map was wanted")
    for index in group {
      if hits.is_claimed(index) { continue }
      @slots[index].maps.push(shared)
      changed.add(index)
    }
  }

  changed.keys().sorted_by(index => @slots[index].line_number)
}

// The key of each of these slots that exactly one fits.
fn Finder.lone_fits(edit self, indexes: [Int]) -> List<FoundKey> {
  claim @has_same_inputs(old self)
  claim every each in result {
    any index in indexes { @only_fits(each, index) }
  }

  var fitted = List<FoundKey>()
  for index in indexes {
    number = @written.slots[index]
    edit slot = @slots[index]
    fits = key_fit.fitting_keys(number, slot.maps, @written)
    slot.fitting_keys = fits.size
    if fits.entry_list() is [only] {
      fitted.push(FoundKey(only.key, slot.maps[only.value], number, slot.line_number, @declared))
    }
  }

  fitted
}

fn Finder.unclaimed(self, hits: Hits) -> List<Slot> {
  var slots = List<Slot>()
  for index, slot in @slots {
    if not hits.is_claimed(index) { slots.push(slot) }
  }

  slots.sort_by(slot => slot.line_number)
  slots
}

// The indexes of the slots that a map with each fingerprint could have a key for.
fn group_by_fingerprint(slots: [Word]) -> Map<Fingerprint, List<Int>> {
  var groups = Map<Fingerprint, List<Int>>()
  for index, slot in slots {
    for fingerprint in key_fit.fingerprints_for(slot) {
      edit group = groups.get_or_insert(fingerprint, [])
      if group.last() != index { group.push(index) }
    }
  }

  groups
}

pub fn FoundKeys.has_unclaimed_slots(self) -> Bool { not @unclaimed.is_empty() }

pub fn FoundKeys.keys_file(self, declared: Layout) -> Text {
  var text = ""
  for each in @found {
    @known.format_key(each.key_type, each.key, edit text)
    text.add("  # line {each.line_number}: ")
    each.entry.add_name(declared, @known, edit text)
    text.add("\n")
  }

  // If just one key had fitted, there would have been another round.
  for slot in @unclaimed {
    verdict = if slot.fitting_keys == 0 { "no key fits" } else { "{slot.fitting_keys} keys fit" }
    text.add("# ?? line {slot.line_number}: {verdict}\n")
  }

  text
}
