// Lists where each declared variable is, and which variables, entries and items share its slots.
import ./keys { Keys }
import ./layout { Layout, Module }
import ./routes
import ./search { Overlaps }
import ./shapes { Field }
import ./word { Word }

pub data Listing { text: Text, has_shared_slots: Bool }

pub fn list(declared: Layout, known: Keys, reach: search.Reach) -> Listing {
  // A layout never passes if an entry or an item that's in scope lies on a variable.
  spec scope = search.Scope { known, writes: [], reach }
  claim every module in declared.modules {
    if scope.overlaps(module, declared) { result.has_shared_slots }
  }

  overlaps = search.find_overlaps(declared, known, reach)
  var listing = Listing { text: "", has_shared_slots: false }
  for index, module in declared.modules {
    invariant listing.has_shared_slots
      or every done in declared.modules[..index] { not scope.overlaps(done, declared) }

    proof overlaps[index].list_something(scope, module, declared)
    listing.add_module(module, overlaps[index], declared, known)
  }

  listing
}

fn Listing.add_module(
  edit self,
  module: Module,
  overlaps: Overlaps,
  declared: Layout,
  known: Keys,
) {
  proved require overlaps.by_variable.size == module.variables().size
  claim if old @has_shared_slots or any names in overlaps.by_variable { names.size > 0 } {
    @has_shared_slots
  }

  @text.add("module {module.name()}\n")
  for at, variable in module.variables() {
    place = routes.variable_place(module, variable)
    @text.add("  {variable.name}: {place.description()}\n")
    var rivals = declared_rivals(module, place, declared)
    for route in overlaps.by_variable[at] {
      var name = ""
      route.add_name(declared, known, edit name)
      rivals.push(name)
    }

    for rival in rivals { @text.add("    !! shares a slot with {rival}\n") }
    if rivals.size > 0 { @has_shared_slots = true }
  }
}

// The names of the other modules' variables that have a slot of the variable at `place`.
fn declared_rivals(module: Module, place: routes.Place, declared: Layout) -> List<Text> {
  var names = List<Text>()
  for other in declared.modules {
    if other.name() == module.name() { continue }
    for rival in variables_in_slots(other, place.slot, place.shape.slots()) {
      names.push("{other.name()}.{rival.name}")
    }
  }

  names
}

// The module's variables that have bytes in the `count` slots from `first` on.
fn variables_in_slots(module: Module, first: Word, count: Int) -> [Field] {
  start = if first.minus(module.base).to_int() is some(after) and after < module.shape.slots() {
    after
  } else if module.base.minus(first).to_int() is some(before) and before < count {
    -before
  } else {
    return []
  }

  (from, to) = shapes.fields_in_slots(module.variables(), start, start + count)
  module.variables()[from..to]
}

test "a slot is shared even if the bytes aren't" {
  declared = layout.parse(`module A { x: u8, y: bool } module B { z: u8, gap: [u256; 9] }`)
  listing = list(declared, Keys.new(), 0)
  expect listing.has_shared_slots
  expect listing.text.lines() == [
    "module A",
    "  x: u8 at slot 0, byte 0",
    "    !! shares a slot with B.z",
    "  y: bool at slot 0, byte 1",
    "    !! shares a slot with B.z",
    "module B",
    "  z: u8 at slot 0, byte 0",
    "    !! shares a slot with A.x",
    "    !! shares a slot with A.y",
    "  gap: [u256; 9] at slots 1-9",
  ]
}

test "modules with the same variables still share their slots" {
  declared = layout.parse(`module A { x: u8 } module B { x: u8 }`)
  expect list(declared, Keys.new(), 0).text.count("!!") == 2
}

// The bases lie on both sides of the point where slot numbers wrap around.
test "two modules share slots just when their ranges meet" {
  a = each(0..7)
  b = each(0..7)
  var text = ""
  for (name, start, count) in [("A", a, 3), ("B", b, 2)] {
    text.add("module {name} at ")
    Word.of(4).negated().plus(start).add_decimal(edit text)
    text.add(" \{ x: [u256; {count}] }\n")
  }

  listing = list(layout.parse(text), Keys.new(), 0)
  expect listing.text.count("!!") == if a < b + 2 and b < a + 3 { 2 } else { 0 }
}
