// A route is a name such as Token.orders[ann][2].price. This module derives its place in storage.
import scan
import ./keys { Keys }
import ./layout { Layout, name_bytes }
import ./mix
import ./packing { ItemIndex, Position }
import ./shapes { Shape }
import ./word { ByteIndex, Word }

// Modules and fields are given by their positions in the layout.
pub type Step = field(Int) | item(ItemIndex) | key(Word)
pub data Route { module: Int, steps: List<Step> }

// Where a value starts.
pub data Place { slot: Word, offset: ByteIndex, shape: Frozen<Shape> }

// A scalar lies within one slot, and anything else starts at byte 0.
pub spec fn Place.is_aligned(self) -> Bool {
  if @shape.form is :scalar(scalar) { @offset + scalar.width <= 32 } else { @offset == 0 }
}

pub spec fn Place.covers(self, slot: Word) -> Bool { slot.distance_from(@slot) < @shape.slots() }

pub fn inside(first_slot: Word, position: Position, shape: Frozen<Shape>) -> Place {
  Place { slot: first_slot.plus(position.slot), offset: position.offset, shape }
}

pub fn module_place(module: layout.Module) -> Place {
  Place { slot: module.base, offset: 0, shape: module.shape }
}

pub fn variable_place(module: layout.Module, variable: shapes.Field) -> Place {
  inside(module.base, variable.position, variable.shape)
}

pub fn Place.shares_a_slot(self, other: Place) -> Bool {
  claim result == any slot: Word { @covers(slot) and other.covers(slot) }

  @has_slot(other.slot) or other.has_slot(@slot)
}

pub fn Place.has_slot(self, slot: Word) -> Bool {
  slot.minus(@slot).to_int() is some(distance) and distance < @shape.slots()
}

// Returns none if the value here has no such part.
pub fn Place.follow(self, step: Step) -> Place? {
  claim if result is some(place) { place.is_aligned() }

  match @shape.form {
    :scalar(_) => none
    :record(fields) => {
      :field(index) = step else return none
      field = try fields.get(index)
      inside(@slot, field.position, field.shape)
    }
    :fixed_array(items) => item_place(@slot, items, step)
    :growing_array(items) => item_place(mix.first_item(@slot), items, step)
    :mapping(key_type, value) => {
      :key(key) = step else return none
      if not key_type.holds(key) { return none }
      Place { slot: mix.MapMixer(@slot).entry(key), offset: 0, shape: value }
    }
  }
}

fn item_place(first_slot: Word, items: shapes.Items, step: Step) -> Place? {
  :item(index) = step else return none
  if index >= items.count { return none }
  inside(first_slot, packing.item_position(items.shape.size, index), items.shape)
}

// Where the route's first `count` steps lead.
pub spec fn Route.place_after(self, count: Int, declared: Layout) -> Place? {
  if count <= 0 { return module_place(try declared.modules.get(@module)) }
  (try @place_after(count - 1, declared)).follow(try @steps.get(count - 1))
}

pub fn Route.locate(self, declared: Layout) -> Place? {
  claim identical(result, @place_after(@steps.size, declared))
  claim if result is some(place) { place.is_aligned() }

  var place = module_place(try declared.modules.get(@module))
  for at, step in @steps {
    invariant identical(@place_after(at, declared), some(place)) and place.is_aligned()

    place = try place.follow(step)
  }

  place
}

// The name of the route's first `count` steps. Each is named by the type that `locate` finds there.
pub spec fn Route.name_after(self, count: Int, declared: Layout, known: Keys) -> [u8] {
  place = @place_after(max(count - 1, 0), declared) else return []
  if count <= 0 { return place.shape.name }
  step = @steps.get(count - 1) else return []
  @name_after(count - 1, declared, known) + step_name(place.shape.form, step, known)
}

spec fn step_name(form: shapes.Form, step: Step, known: Keys) -> [u8] {
  match (form, step) {
    (:record(fields), :field(index)) if 0 <= index < fields.size =>
      ".".bytes + fields[index].name.bytes
    (_, :item(index)) => "[" + decimal(index) + "]"
    (:mapping(key_type, _), :key(key)) =>
      "[" + known.key_text(key_type.kind, key.bytes()[..key_type.width]) + "]"
    else => []
  }
}

// The route has to be one that can be located.
pub fn Route.add_name(self, declared: Layout, known: Keys, edit out: Text) {
  claim if @locate(declared) is not none {
    out == old out + @name_after(@steps.size, declared, known)
  }

  var shape = declared.modules[@module].shape
  out.add(shape.name)
  for at, step in @steps {
    invariant if @place_after(at, declared) is some(place) {
      identical(place.shape, shape) and out == old out + @name_after(at, declared, known)
    }

    shape = match (shape.form, step) {
      (:record(fields), :field(index)) => {
        out.add(".{fields[index].name}")
        fields[index].shape
      }
      (:fixed_array(items) | :growing_array(items), :item(index)) => {
        out.add("[{index}]")
        items.shape
      }
      (:mapping(key_type, value), :key(key)) => {
        out.add("[")
        known.format_key(key_type, key, edit out)
        out.add("]")
        value
      }
      else => panic("a route's steps match its types")
    }
  }
}

// A growing array's length has the array's route, and this after its name.
pub const length_suffix = ".length"

pub data Located { route: Route, is_length: Bool, place: Place }

pub fn parse(text: Str, declared: Layout, known: Keys) -> Located {
  var input = scan.new(text), steps = List<Step>(), is_length = false
  module_name = input.eat_word(name_bytes)
  module = declared.modules.find_where(each => each.name() == module_name)
    else fail input.error("expected a module's name")

  var place = module_place(declared.modules[module])
  while input.skip_to_token() is not none {
    if place.shape.form is :growing_array(_) and input.eat_keyword(length_suffix, name_bytes) {
      is_length = true
      place.shape = shapes.scalar(shapes.array_length)
      continue
    }

    start = input.offset()
    step = read_step(edit input, place.shape, known)
    next = if step is some(found) { place.follow(found) } else { none }
    (some(taken), some(reached)) =
      (step, next) else fail input.error("{place.shape.name} has no {input.text_since(start)}")
    steps.push(taken)
    place = reached
  }

  Located { route: Route { module, steps }, is_length, place }
}

// Returns none for a field or an index that the shape doesn't have.
fn read_step(edit input: scan.Scanner, shape: Shape, known: Keys) -> Step? {
  if input.eat_token(".") {
    name = input.eat_word(name_bytes)
    :record(fields) = shape.form else return none
    return :field(try fields.find_where(field => field.name == name))
  }

  input.expect_token("[")
  written = input.eat_until(']').trim()
  input.expect_token("]")
  key = known.resolve(written) else fail input.error("[{written}] isn't a number or a known key")
  if shape.form is :mapping(_, _) { :key(key) } else { :item(try ItemIndex.of(try key.to_int())) }
}

// Such as "u64 at slot 3, bytes 8-15".
pub fn Place.description(self) -> Text {
  slots = @shape.slots()
  var text = "{@shape.name} at {if slots == 1 { "slot" } else { "slots" }} "
  @slot.add_as_slot(edit text)
  if @shape.form is :scalar(scalar) {
    text.add(", {word.byte_range(@offset, scalar.width)}")
  } else if slots > 1 {
    text.add("-")
    @slot.plus(slots - 1).add_as_slot(edit text)
  }

  text
}
