type Start = Int where 0 <= it < 12
type Span = Int where 1 <= it <= 3

// A module of three variables. Slot 0 is at a start of 6, so some modules wrap around.
data Sketch { start: Start, spans: [Span; 3] }

fn Sketch.slots_of(self, variable: Int) -> List<Int> {
  List.filled_by(@spans[variable], n => @start + @spans[..variable].sum() + n)
}

fn Sketch.declaration(self, name: Str) -> Text {
  var text = "module {name} at "
  Word.of(6).negated().plus(@start).add_decimal(edit text)
  text.add(" \{")
  for variable, span in @spans { text.add(" v{variable}: [u256; {span}]") }
  text + " }\n"
}

// The variables of the other modules that have one of these slots.
fn rivals_of(module: Int, slots: [Int], sketches: [Sketch]) -> List<Text> {
  var rivals = List<Text>()
  for other, sketch in sketches {
    for variable in 0..sketch.spans.size {
      if other != module and sketch.slots_of(variable).any(slot => slots.has(slot)) {
        rivals.push("M{other}.v{variable}")
      }
    }
  }

  rivals
}

test "each variable is listed with just those that share a slot with it" (sketches: [Sketch; 3]) {
  var declared = "", expected = List<Text>()
  for module, sketch in sketches {
    declared.add(sketch.declaration("M{module}"))
    expected.push("module M{module}")
    for variable in 0..sketch.spans.size {
      expected.push("  v{variable}")
      for rival in rivals_of(module, sketch.slots_of(variable), sketches) {
        expected.push("    !! shares a slot with {rival}")
      }
    }
  }

  listing = list(layout.parse(declared))
  expect listing.text.lines().map(line => copy line.cut(':').0) == expected
  expect listing.has_shared_slots == expected.any(line => line.contains("!!"))
}
