// Finds the map keys that the writes use, a round at a time, and writes them as a keys file.
import ./key_fit
import ./keys { Keys }
import ./layout { Layout }
import ./mix { Fingerprint }
import ./routes { Route }
import ./search { Reach, ReachedMap }
import ./shapes { Scalar }
import ./word { Word }
import ./writes { Write }
import ./written { WrittenSlots }

type FoundKey { key: Word, key_type: Scalar, entry: Route, line_number: Int }

// Works the entry out again from its module's base, as a report does for each name.
fn FoundKey.new(key: Word, map: ReachedMap, write: Write, declared: Layout) -> FoundKey {
  var entry = copy map.route
  entry.steps.push(:key(key))
  place = entry.locate(declared) else panic("a found key's entry can be followed")
  if not place.has_slot(write.slot) { panic("a found key missed its slot") }
  FoundKey { key, key_type: map.key_type, entry, line_number: write.line_number }
}

type UnclaimedSlot { line_number: Int, fitting_keys: Int }

pub type Findings {
  pub readonly known: Keys,  // The listed keys, and then the found ones in the order printed.
  found: List<FoundKey>,
  unclaimed: List<UnclaimedSlot>,
}

// What the rounds so far have shown of a written slot.
type Slot {
  first_write: Int,
  is_claimed: Bool = false,
  maps: List<Frozen<ReachedMap>> = [],  // The reached maps that might have a key for it.
  fitting_keys: Int = 0,
}

type Finder {
  declared: read Layout,
  all: [Write],
  written: read WrittenSlots,
  slots: List<Slot>,  // In the order of the written slots.
  slots_by_fingerprint: Map<Fingerprint, List<Int>>,
}

fn Finder.new(declared: Layout, all: [Write], written: WrittenSlots) -> Finder {
  var slots = List.filled(written.slots.size, Slot { first_write: 0 })
  for at, index in reverse written.slot_of_write { slots[index].first_write = at }
  slots_by_fingerprint = group_by_fingerprint(written.slots)
  Finder { declared, all, written, slots, slots_by_fingerprint }
}

// `before_round` is given the keys that each round is about to search with.
pub fn find(
  declared: Layout,
  listed: Keys,
  all: [Write],
  reach: Reach,
  before_round: fn(Keys),
) -> Findings {
  claim every key in listed.all { result.known.all.has(key) }

  written = WrittenSlots(all)
  var finder = Finder(declared, all, written)
  wanted_maps = Set.of(finder.slots_by_fingerprint.keys())
  var known = copy listed, found = List<FoundKey>(), new_keys: Set<Word>? = none
  loop {
    before_round(known)
    searched = search.run(declared, known, written, reach, search.Round { wanted_maps, new_keys })
    finder.note_claims(searched)
    fitted = finder.lone_fits(finder.note_maps(searched.maps))

    var added = Set<Word>()
    for each in fitted {
      if known.add(each.key) {
        added.add(each.key)
        found.push(each)
      }
    }

    if added.is_empty() {
      return Findings { known, found, unclaimed: finder.unclaimed() }
    }

    new_keys = added
  }
}

fn Finder.note_claims(edit self, searched: search.Found) {
  for index in 0..@slots.size {
    if searched.is_claimed(index) { @slots[index].is_claimed = true }
  }
}

// Returns the unclaimed slots that gained a map, by line. No other slot can have gained a key.
fn Finder.note_maps(edit self, maps: [ReachedMap]) -> List<Int> {
  var changed = Set<Int>()
  for map in maps {
    shared = Frozen.of(map)
    group = @slots_by_fingerprint.get(map.mixer.fingerprint()) else panic("the map was wanted")
    for index in group {
      if @slots[index].is_claimed { continue }
      @slots[index].maps.push(shared)
      changed.add(index)
    }
  }

  changed.keys().sorted_by(index => @slots[index].first_write)
}

// The key of each of these slots that exactly one fits.
fn Finder.lone_fits(edit self, indexes: [Int]) -> List<FoundKey> {
  var fitted = List<FoundKey>()
  for index in indexes {
    edit slot = @slots[index]
    write = @all[slot.first_write]
    fits = key_fit.fitting_keys(write.slot, slot.maps, @written)
    slot.fitting_keys = fits.size
    if fits.entry_list() is [only] {
      fitted.push(FoundKey(only.key, slot.maps[only.value], write, @declared))
    }
  }

  fitted
}

fn Finder.unclaimed(self) -> List<UnclaimedSlot> {
  @slots.filter(slot => not slot.is_claimed).sorted_by(slot => slot.first_write).map(slot => {
    line_number = @all[slot.first_write].line_number
    UnclaimedSlot { line_number, fitting_keys: slot.fitting_keys }
  })
}

// The indexes of the slots that a map with each fingerprint could have a key for.
fn group_by_fingerprint(slots: [Word]) -> Map<Fingerprint, List<Int>> {
  var groups = Map<Fingerprint, List<Int>>()
  for index, slot in slots {
    for fingerprint in key_fit.fingerprints_for(slot) {
      edit group = groups.get_or_insert(fingerprint, [])
      if group.last() != index { group.push(index) }
    }
  }

  groups
}

pub fn Findings.has_unclaimed_slots(self) -> Bool { not @unclaimed.is_empty() }

pub fn Findings.keys_file(self, declared: Layout) -> Text {
  var text = ""
  for each in @found {
    @known.add_value(each.key_type, each.key, edit text)
    text.add("  # line {each.line_number}: ")
    each.entry.add_name(declared, @known, edit text)
    text.add("\n")
  }

  // If just one key had fitted, there would have been another round.
  for slot in @unclaimed {
    verdict = if slot.fitting_keys == 0 { "no key fits" } else { "{slot.fitting_keys} keys fit" }
    text.add("# ?? line {slot.line_number}: {verdict}\n")
  }

  text
}
