import ./keys { keys_of }
import ./routes { slot_of }
import ./writes { Write }

fn sample() -> Layout {
  layout.parse(`
    struct Order { price: u256, amount: u64, is_open: bool, fills: [u80] }
    struct Round { prize: u256, votes: map<address, u8> }
    module Market {
      owner: address, fee: i16
      orders: map<address, map<u8, Order>>
      sides: [map<bool, u8>; 3]
      notes: map<u256, u8>
      search: [Round]
      grid: [[u256]]
    }
    module Proxy { admin: address }
    `)
}

fn write_to(slot: Word, after: u64) -> Write {
  Write { line_number: 1, slot, before: Word.of(0), after: Word.of(after) }
}

// The names of the claims on `slot`, with a reach of 3.
fn names_at(slot: Word, key_lines: Str, other_writes: [Write] = []) -> List<Text> {
  known = keys_of(key_lines)
  written = WrittenSlots([write_to(slot, 1)] + other_writes)
  run(sample(), known, written, 3).claims_on(written.slot_of_write[0], slot, sample()).map(made => {
    var name = ""
    made.route.add_name(sample(), known, edit name)
    name
  })
}

test "every module's claims are found" {
  expect names_at(Word.of(0), "") == ["Market.owner", "Market.fee", "Proxy.admin"]
  expect names_at(Word.of(3), "") == ["Market.sides[1]"]
  expect names_at(Word.of(8), "").is_empty()
}

test "a nested entry is named only if both keys are known" {
  slot = slot_of("Market.orders[0xa11ce][7].amount", sample())
  expect names_at(slot, "ann = 0xa11ce\n7")
    == ["Market.orders[ann][7].amount", "Market.orders[ann][7].is_open"]
  expect names_at(slot, each("", "7", "0xa11ce", "0xa11cf\n7", "0xa11ce\n0x107")).is_empty()
}

test "the slots beside an entry aren't part of it" {
  slot = slot_of("Market.notes[5]", sample())
  expect names_at(slot, "5") == ["Market.notes[5]"]
  expect names_at(each(slot.plus(1), slot.minus(Word.of(1))), "4\n5\n6").is_empty()
}

test "a growing array's items are found up to the last that the machine allows" {
  fills = "Market.orders[0xa11ce][7].fills"
  keys_text = "ann = 0xa11ce\n7"
  expect names_at(slot_of("{fills}[4]", sample()), keys_text)
    == [3, 4, 5].map(index => "Market.orders[ann][7].fills[{index}]")

  last = slot_of("{fills}[4294967295]", sample())
  expect names_at(last, keys_text) == ["Market.orders[ann][7].fills[4294967295]"]
  expect names_at(last.plus(1), keys_text).is_empty()
}

test "bools needn't be listed as keys" {
  expect names_at(slot_of("Market.sides[2][true]", sample()), "") == ["Market.sides[2][true]"]
}

test "maps in a growing array are searched near its start and its end" {
  index = each(0, 2, 3, 996, 997, 999, 1000)
  name = "Market.search[{index}].votes[0x{"a".repeat(40)}]"
  found = names_at(slot_of(name, sample()), "0x" + "a".repeat(40), [
    write_to(slot_of("Market.search", sample()), 1000),
  ])
  expect found == if index is 3 | 996 | 1000 { List<Text>() } else { [name].list() }
}

test "an array that shrank or grew is searched below each of its lengths" {
  grid = slot_of("Market.grid", sample())
  lengths = [(1000, 500), (500, 700)].map(((before, after)) => {
    Write { line_number: 1, slot: grid, before: Word.of(u64(before)), after: Word.of(u64(after)) }
  })

  index = each(496, 497, 499, 500, 696, 697, 699, 700, 996, 997, 999, 1000)
  name = "Market.grid[{index}][0]"
  expect names_at(slot_of(name, sample()), "", lengths)
    == if index % 100 >= 97 { [name].list() } else { List<Text>() }
}

test "an item in the middle is searched if it was written, or its index is a known key" {
  slot = slot_of("Market.grid[500][9]", sample())
  expect names_at(slot, "").is_empty()
  expect names_at(slot, "500") == ["Market.grid[500][9]"]
  expect names_at(slot, "", [write_to(slot_of("Market.grid[500]", sample()), 10)])
    == ["Market.grid[500][9]"]
}

test "an item that's likely for several reasons is claimed once" {
  others = [
    write_to(slot_of("Market.grid", sample()), 2),
    write_to(slot_of("Market.grid[1]", sample()), 1),
  ]
  expect names_at(slot_of("Market.grid[1][0]", sample()), "1", others) == ["Market.grid[1][0]"]
}

test "a length that has wrapped around doesn't make the search endless" {
  name = "Market.grid[4294967294][0]"
  expect names_at(slot_of(name, sample()), "", [
    write_to(slot_of("Market.grid", sample()), u64.max_value()),
  ]) == [name]
}

test "a round lists the maps that it wants and reaches, inner ones first" {
  known = keys_of("ann = 0xa11ce")
  reached = ["Market.orders[ann]", "Market.orders", "Market.sides[1]", "Market.search[2].votes"]
  unreached = ["Market.orders[0xb0b]", "Market.search[3].votes"]
  wanted_maps = Set.of((reached.list() + unreached.list()).map(name => {
    MapMixer(routes.parse(name, sample(), known).place.slot).fingerprint()
  }))

  written = WrittenSlots([])
  var search = IncrementalSearch(written, known, 3, wanted_maps)
  reached_maps = search.run_round(sample())
  expect reached_maps.map(map => map.route)
    == reached.map(name => routes.parse(name, sample(), known).route)
  expect reached_maps.map(map => map.entry_slots) == [3, 1, 1, 1]
}

test "a later round leaves out the entries and maps that it has already searched" {
  known = keys_of("5")
  written = WrittenSlots(
    writes.blanks_at(["Market.notes[5]", "Market.notes[6]"].map(name => slot_of(name, sample())))
  )
  maps = ["Market.notes", "Market.orders[5]", "Market.orders[6]", "Market.search[6].votes"]
  wanted_maps = Set.of(maps.map(name => MapMixer(slot_of(name, sample())).fingerprint()))

  var search = IncrementalSearch(written, known, 3, wanted_maps)
  _ = search.run_round(sample())
  expect written.slot_of_write.map(index => search.hits.is_claimed(index)) == [true, false]

  search.begin_next_round(Set.of([Word.of(6)]))
  reached_maps = search.run_round(sample())
  expect written.slot_of_write.map(index => search.hits.by_slot[index].size) == [1, 1]
  expect reached_maps.map(map => map.route)
    == maps[2..].map(name => routes.parse(name, sample(), known).route)
}

test "a slot is claimed just when it has claims" {
  written = WrittenSlots(writes.blanks_at([Word.of(each(u64(0), 1, 7, 8))]))
  hits = run(sample(), Keys.new(), written, 3)
  expect hits.is_claimed(0) == (hits.claims_on(0, written.slots[0], sample()).size > 0)
}
