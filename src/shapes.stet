// The types that a contract's variables can have, and the room that each takes.
import ./packing { ByteSize, ItemCount, Position }
import ./word { Width, Word, word_bytes }

// Shapes are walked recursively, so this keeps a layout from overflowing the stack.
pub const max_nesting = 100

pub type Kind = boolean | address | unsigned | signed | raw_bytes
pub data Scalar { kind: Kind, width: Width }

pub data Field { name: Text, position: Position, shape: Frozen<Shape> }
pub data Items { shape: Frozen<Shape>, count: ItemCount }

pub type Form =
  | scalar(Scalar)
  | record(List<Field>)
  | fixed_array(Items)
  | growing_array(Items)  // It has room for as many items as the machine allows.
  | mapping(Scalar, Frozen<Shape>)

pub type Shape {
  pub readonly name: Text,
  pub readonly form: Form,
  pub readonly size: ByteSize,
  pub readonly has_derived_slots: Bool,  // It is, or holds, a map or a growing array.
  depth: Int,
}
  claim @form.takes(@size)
  claim @has_derived_slots == @form.has_derived_slots()

// A scalar takes just its own bytes. Anything else takes the fewest whole slots that hold it.
spec fn Form.takes(self, size: Int) -> Bool {
  match self {
    :scalar(value) => size == value.width
    :record(fields) =>
      are_packed(fields) and size == fields[fields.size - 1].end().ceil_div(32) * 32
    :fixed_array(items) => size == items.slots() * 32
    :growing_array(items) => size == 32 and items.count == packing.max_items
    :mapping(_, _) => size == 32
  }
}

spec fn Field.start(self) -> Int { @position.byte() }
spec fn Field.end(self) -> Int { @position.byte() + @shape.size }

// The fields follow the packing rule, so none is split between slots and no byte has two owners.
pub spec fn are_packed(fields: [Field]) -> Bool {
  fields.size > 0
    and fields[0].start() == 0
    and (every i in 1..fields.size {
      fields[i].start() == packing.start_after(fields[i - 1].end(), fields[i].shape.size)
    })
    and (every field in fields {
      packing.stays_in_slot_or_starts_one(field.position, field.shape.size)
    })
    and every j in 0..fields.size {
      every i in 0..j { fields[i].end() <= fields[j].start() }
    }
}

spec fn Form.has_derived_slots(self) -> Bool {
  match self {
    :scalar(_) => false
    :record(fields) => any field in fields { field.shape.has_derived_slots }
    :fixed_array(items) => items.shape.has_derived_slots
    :growing_array(_) | :mapping(_, _) => true
  }
}

pub table ShapeError | message: Text {
  too_large          | "a value can't take more than {packing.max_slots} slots"
  too_deep           | "types can't nest more than {max_nesting} deep"
}

// A growing array keeps its length in the low bytes of its own slot.
pub const array_length = Scalar { kind: :unsigned, width: 4 }

pub fn length_in(contents: Word) -> u32 {
  claim result == little_endian(contents.bytes()[..array_length.width])

  u32.wrap(contents.limbs[0])
}

pub fn Scalar.name(self) -> Text {
  match @kind {
    :boolean => "bool"
    :address => "address"
    :unsigned => "u{@width * 8}"
    :signed => "i{@width * 8}"
    :raw_bytes => "bytes{@width}"
  }
}

const scalars_by_name = all_scalars()

fn all_scalars() -> Map<Text, Scalar> {
  var all: List<Scalar> = [
    Scalar { kind: :boolean, width: 1 },
    Scalar { kind: :address, width: 20 },
  ]
  for kind in [Kind.unsigned, Kind.signed, Kind.raw_bytes] {
    for width in 1..=word_bytes { all.push(Scalar { kind, width }) }
  }

  Map.of(all, each => (each.name(), each))
}

pub fn scalar_named(name: Str) -> Scalar? { scalars_by_name.get(name) }

// Whether `key` is a value of this type. A negative one fills the whole word with its sign.
pub fn Scalar.holds(self, key: Word) -> Bool {
  claim result == match @kind {
    :boolean => key.number() < 2
    :signed => every at in @width..32 {
      key.byte(at) == if key.byte(@width - 1) >= 128 { 255 } else { 0 }
    }
    :address | :unsigned | :raw_bytes => every at in @width..32 { key.byte(at) == 0 }
  }

  proof word.bytes_decide_word(key.sign_extended(@width), key)
  proof word.bytes_decide_word(key.field(0, @width), key)
  match @kind {
    :boolean => key.is_below(Word.of(2))
    :signed => key.sign_extended(@width) == key
    :address | :unsigned | :raw_bytes => key.field(0, @width) == key
  }
}

pub fn Shape.slots(self) -> Int { packing.slots_for(@size) }

pub fn scalar(value: Scalar) -> Frozen<Shape> {
  Frozen.of(Shape {
    name: value.name(),
    form: :scalar(value),
    size: value.width,
    has_derived_slots: false,
    depth: 0,
  })
}

// Everything but a scalar takes whole slots, so it has no packed neighbors.
fn container(
  take name: Text,
  take form: Form,
  slots: Int,
  inner_depth: Int,
  has_derived_slots: Bool,
) -> Frozen<Shape> {
  proved require form.takes(slots * word_bytes) and has_derived_slots == form.has_derived_slots()

  if slots > packing.max_slots { fail ShapeError.too_large }
  if inner_depth >= max_nesting { fail ShapeError.too_deep }
  size = slots * word_bytes
  Frozen.of(Shape { name, form, size, has_derived_slots, depth: inner_depth + 1 })
}

pub fn record(name: Str, members: [(Text, Frozen<Shape>)]) -> Frozen<Shape> {
  require members.size > 0

  positions = packing.pack_fields(members.map(((_, shape)) => shape.size))
  var fields = List<Field>(), depth = 0
  for at, (field_name, shape) in members {
    fields.push(Field { name: field_name, position: positions[at], shape })
    depth = max(depth, shape.depth)
  }

  slots = fields[fields.size - 1].end_slot()
  has_derived_slots = fields.any(field => field.shape.has_derived_slots)
  container(name, :record(fields), slots, depth, has_derived_slots)
}

pub fn fixed_array(item: Frozen<Shape>, count: ItemCount) -> Frozen<Shape> {
  items = Items { shape: item, count }
  name = "[{item.name}; {count}]"
  container(name, :fixed_array(items), items.slots(), item.depth, item.has_derived_slots)
}

pub fn growing_array(item: Frozen<Shape>) -> Frozen<Shape> {
  items = Items { shape: item, count: packing.max_items }
  container("[{item.name}]", :growing_array(items), 1, item.depth, has_derived_slots: true)
}

pub fn mapping(key: Scalar, value: Frozen<Shape>) -> Frozen<Shape> {
  name = "map<{key.name()}, {value.name}>"
  container(name, :mapping(key, value), 1, value.depth, has_derived_slots: true)
}

pub fn Items.slots(self) -> Int { packing.slots_for_items(@shape.size, @count) }

// The first slot after this field.
pub fn Field.end_slot(self) -> Int { @position.slot + @shape.slots() }

// The range of a record's fields that have bytes in the slots `from..to`.
pub fn fields_in_slots(fields: [Field], from: Int, to: Int) -> (Int, Int) {
  claim if are_packed(fields) {
    every index, field in fields {
      (result.0 <= index < result.1) == (from * 32 < field.end() and field.start() < to * 32)
    }
  }

  first = fields.partition_point(field => field.end_slot() <= from)
  end = fields.partition_point(field => field.position.slot < to)
  prove if are_packed(fields) {
    every index in 0..first { fields[index].end() <= from * 32 }
  }

  (first, end)
}

test "a key has to fit its type" {
  minus = Word.of(128).negated()
  expect Scalar { kind: :unsigned, width: 1 }.holds(Word.of(255))
  expect not Scalar { kind: :unsigned, width: 1 }.holds(each(Word.of(256), minus))
  expect Scalar { kind: :signed, width: 1 }.holds(each(Word.of(127), minus))
  expect not Scalar { kind: :signed, width: 1 }.holds(each(Word.of(128), Word.of(129).negated()))
  expect not Scalar { kind: :boolean, width: 1 }.holds(Word.of(2))
}

test "fields are found by the slots that they have bytes in" {
  byte = scalar(Scalar { kind: :unsigned, width: 1 })
  members: List<(Text, Frozen<Shape>)> = [
    ("a", byte),
    ("b", byte),
    ("c", fixed_array(byte, 64)),
    ("d", byte),
  ]
  :record(fields) = record("S", members).form else panic("expected a record")
  expect fields_in_slots(fields, 0, 1) == (0, 2)
  expect fields_in_slots(fields, 2, 3) == (2, 3)
  expect fields_in_slots(fields, -5, 9) == (0, 4)
  expect fields_in_slots(fields, 4, 9) == (4, 4)
}
