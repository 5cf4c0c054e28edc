import ./mix
import ./packing
import ./word { decimal_of }

type Start = Int where 0 <= it < 12
type Span = Int where 1 <= it <= 3

// A module of three variables. Slot 0 is at a start of 6, so some modules wrap around.
data Sketch { start: Start, spans: [Span; 3] }

fn Sketch.slots_of(self, variable: Int) -> List<Int> {
  List.filled_by(@spans[variable], n => @start + @spans[..variable].sum() + n)
}

fn Sketch.declaration(self, name: Str) -> Text {
  var text = "module {name} at {decimal_of(Word.of(6).negated().plus(@start))} \{"
  for variable, span in @spans { text.add(" v{variable}: [u256; {span}]") }
  text + " }\n"
}

// The variables of the other modules that have one of these slots.
fn rivals_of(module: Int, slots: [Int], sketches: [Sketch]) -> List<Text> {
  var rivals = List<Text>()
  for other, sketch in sketches {
    for variable in 0..sketch.spans.size {
      if other != module and sketch.slots_of(variable).any(slot => slots.has(slot)) {
        rivals.push("M{other}.v{variable}")
      }
    }
  }

  rivals
}

test "each variable is listed with just those that share a slot with it" (sketches: [Sketch; 3]) {
  var declared = "", expected = List<Text>()
  for module, sketch in sketches {
    declared.add(sketch.declaration("M{module}"))
    expected.push("module M{module}")
    for variable in 0..sketch.spans.size {
      expected.push("  v{variable}")
      for rival in rivals_of(module, sketch.slots_of(variable), sketches) {
        expected.push("    !! shares a slot with {rival}")
      }
    }
  }

  listing = list(layout.parse(declared), Keys.new(), 0)
  expect listing.text.lines().map(line => copy line.cut(':').0) == expected
  expect listing.has_shared_slots == expected.any(line => line.contains("!!"))
}

// What's named under the variable of a module B, which has `slots` slots from `base` on.
fn names_under(base: Word, slots: Int, others: Str, key_lines: [Text] = []) -> List<Text> {
  declared = layout.parse("{others} module B at {decimal_of(base)} \{ x: [u256; {slots}] }")
  known = keys.keys_of(key_lines.join("\n"))
  lines = list(declared, known, 3).text.cut_text("module B\n").1 else panic("B is listed")
  lines.lines()[1..].map(line => copy line.trim_prefix("    !! shares a slot with "))
}

test "the largest variable is checked to both ends, even where slot numbers wrap around" {
  others = `struct Pair { a: u256, b: u256 } module A at 0x10000000000 { m: map<bytes32, Pair> }`
  size = packing.max_slots
  base = each(Word.of(9), Word.of(9).negated(), Word { limbs: [0, 0, 0, 1 << 48] })
  entries = [
    ("above", base.plus(size)),
    ("last", base.plus(size - 1)),
    ("middle", base.plus(size / 2)),
    ("first", base.minus(Word.of(1))),
    ("below", base.minus(Word.of(2))),
  ]

  key_lines =
    entries.map(((name, slot)) => { "{name} = {decimal_of(mix.key_for(Word.of(1 << 40), slot))}" })

  expect names_under(base, size, others, key_lines) == ["A.m[last]", "A.m[middle]", "A.m[first]"]
}

test "the longest array is checked to both ends, against the largest variable" {
  others = `module A { list: [[u256; 1073741824]] }`
  size = packing.max_slots
  first = mix.first_item(Word.of(0))
  end = first.plus(size * packing.max_items)
  expect names_under(first.minus(Word.of(u64(size))), size, others).is_empty()
  expect names_under(first.minus(Word.of(u64(size - 1))), size, others) == ["A.list[0]"]
  expect names_under(first.plus(2 * size - 1), size, others) == ["A.list[1]"]
  expect names_under(end.minus(Word.of(1)), size, others) == ["A.list[4294967295]"]
  expect names_under(end, size, others).is_empty()
}

test "an item isn't searched inside just because a variable lies on it" {
  others = `module A { list: [map<bytes32, u8>] }`
  item = mix.first_item(Word.of(0)).plus(500)
  forged = "forged = {decimal_of(mix.key_for(item, item))}"
  expect names_under(item, 1, others, [forged]) == ["A.list[500]"]
  expect names_under(item, 1, others, [forged, "500"]) == ["A.list[500]", "A.list[500][forged]"]
}
