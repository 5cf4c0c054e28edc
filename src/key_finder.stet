// Finds the map keys that the writes use, a round at a time, and writes them as a keys file.
import ./key_fit
import ./keys { Keys }
import ./layout { Layout }
import ./mix { Fingerprint }
import ./routes { Route }
import ./search { Reach, ReachedMap }
import ./shapes { Scalar }
import ./word { Word }
import ./writes { Write }
import ./written { WrittenSlots }

type FoundKey { key: Word, key_type: Scalar, entry: Route, line_number: Int }

// Works the entry out again from its module's base, as a report does for each name.
fn FoundKey.new(key: Word, map: ReachedMap, write: Write, declared: Layout) -> FoundKey {
  var entry = copy map.route
  entry.steps.push(:key(key))
  place = entry.locate(declared) else panic("a found key's entry can be followed")
  if not place.has_slot(write.slot) { panic("a found key missed its slot") }
  FoundKey { key, key_type: map.key_type, entry, line_number: write.line_number }
}

type UnclaimedSlot { line_number: Int, fitting_keys: Int }

pub type Findings {
  pub readonly known: Keys,  // The listed keys, and then the found ones in the order printed.
  found: List<FoundKey>,
  unclaimed: List<UnclaimedSlot>,
}

// `before_round` is given the keys that each round is about to search with.
pub fn find(
  declared: Layout,
  listed: Keys,
  all: [Write],
  reach: Reach,
  before_round: fn(Keys),
) -> Findings {
  written = WrittenSlots(all)
  slots_by_fingerprint = group_by_fingerprint(written.slots)
  wanted_maps = Set.of(slots_by_fingerprint.keys())
  var known = copy listed, found = List<FoundKey>()
  loop {
    before_round(known)
    searched = search.run(declared, known, written, reach, search.Round { wanted_maps })
    var maps_by_slot = List.filled(written.slots.size, List<Frozen<ReachedMap>>())
    for map in searched.maps {
      shared = Frozen.of(map)
      slots = slots_by_fingerprint.get(map.mixer.fingerprint()) else panic("the map was wanted")
      for index in slots { maps_by_slot[index].push(shared) }
    }

    found_before = found.size
    var unclaimed = List<UnclaimedSlot>(), seen = Set<Int>()
    for at, write in all {
      index = written.slot_of_write[at]
      if searched.is_claimed(index) or not seen.add(index) { continue }
      fits = key_fit.fitting_keys(write.slot, maps_by_slot[index], written)
      unclaimed.push(UnclaimedSlot { line_number: write.line_number, fitting_keys: fits.size })
      if fits.entry_list() is [only] and known.add(only.key) {
        found.push(FoundKey(only.key, maps_by_slot[index][only.value], write, declared))
      }
    }

    if found.size == found_before { return Findings { known, found, unclaimed } }
  }
}

// The indexes of the slots that a map with each fingerprint could have a key for.
fn group_by_fingerprint(slots: [Word]) -> Map<Fingerprint, List<Int>> {
  var groups = Map<Fingerprint, List<Int>>()
  for index, slot in slots {
    for fingerprint in key_fit.fingerprints_for(slot) {
      edit group = groups.get_or_insert(fingerprint, [])
      if group.last() != index { group.push(index) }
    }
  }

  groups
}

pub fn Findings.has_unclaimed_slots(self) -> Bool { not @unclaimed.is_empty() }

pub fn Findings.keys_file(self, declared: Layout) -> Text {
  var text = ""
  for each in @found {
    @known.add_value(each.key_type, each.key, edit text)
    text.add("  # line {each.line_number}: ")
    each.entry.add_name(declared, @known, edit text)
    text.add("\n")
  }

  // If just one key had fitted, there would have been another round.
  for slot in @unclaimed {
    verdict = if slot.fitting_keys == 0 { "no key fits" } else { "{slot.fitting_keys} keys fit" }
    text.add("# ?? line {slot.line_number}: {verdict}\n")
  }

  text
}
