import ./keys { Keys }
import ./routes { Route }
import ./writes

const mixer = mix.MapMixer(Word.of(0))

fn map_of(key_type: Str, entry_slots: Int) -> Frozen<ReachedMap> {
  Frozen.of(ReachedMap {
    route: Route { module: 0, steps: [] },
    mixer,
    key_type: shapes.scalar_named(key_type) else panic("it's a type"),
    entry_slots,
  })
}

fn key_of(text: Str) -> Word { Keys.new().resolve(text) else panic("it's a key") }

// The keys that fit the first of some slots, which are given by how far into `key`'s entry they
// are.
fn fits(key: Str, offsets: [Int], maps: [Frozen<ReachedMap>]) -> Map<Word, Int> {
  slots = offsets.map(offset => mixer.entry(key_of(key)).minus(Word.of(1000)).plus(1000 + offset))
  fitting_keys(slots[0], maps, WrittenSlots(writes.blanks_at(slots)))
}

test "a key has to fit its type, and i64 too if that's wider than 20 bytes" {
  largest_address = "0x" + "f".repeat(40)
  for (key_type, fitting, unfitting) in [
    ("u8", "255", "256"),
    ("i24", "-8388608", "8388608"),
    ("address", largest_address[..], "-1"),
    ("u160", largest_address[..], "-1"),
    ("u168", "9223372036854775807", "9223372036854775808"),
    ("u168", "0", "-1"),
    ("i256", "-9223372036854775808", "-9223372036854775809"),
    ("bytes32", "-1", largest_address[..]),
  ] {
    expect fits(fitting, [0], [map_of(key_type, 1)]).keys() == [key_of(fitting)]
    expect fits(unfitting, [0], [map_of(key_type, 1)]).is_empty()
  }
}

test "an entry takes at most 256 slots" {
  expect fits("7", [each(0, 255)], [map_of("u8", 256)]).keys() == [Word.of(7)]
  expect fits("7", [256], [map_of("u8", 256)]).is_empty()
  expect fits("7", [0], [map_of("u8", 257)]).is_empty()
}

test "the entry has to hold every written slot that's less than 256 away" {
  expect fits("7", [1, each(0, 2, -255, 257)], [map_of("u8", 3)]).size == 1
  expect fits("7", [1, each(-1, 3, -254, 256)], [map_of("u8", 3)]).is_empty()
}

test "look-alike addresses fit until the writes span the entry" {
  address = "0xc0ffee00000000000000000000000000000000c1"
  expect fits(address, [1], [map_of("address", 3)]).size == 3
  expect fits(address, [1, 2], [map_of("address", 3)]).size == 2
  expect fits(address, [1, 2, 0], [map_of("address", 3)]).keys() == [key_of(address)]
}

test "a key that fits through several maps counts once, for the first" {
  maps = [map_of("u8", 1), map_of("u16", 1), map_of("address", 1)]
  expect fits("300", [0], maps) == Map.of_pairs([(Word.of(300), 1)])
}

test "an entry that crosses into the next limb, or wraps around, is still found" {
  first = each(Word.of(u64.max_value()), Word.of(1).negated())
  slot = first.plus(255)

  map = Frozen.of(ReachedMap { ..map_of("u8", 256), mixer: mix.mixer_with_key_0_at(first) })
  expect fingerprints_for(slot).has(map.mixer.fingerprint())
  expect fitting_keys(slot, [map], WrittenSlots(writes.blanks_at([first, slot]))).keys()
    == [Word.of(0)]
}
