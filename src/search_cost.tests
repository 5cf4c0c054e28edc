import ./keys { keys_of }

fn addresses(count: Int) -> Text {
  List.filled_by(count, n => "0x{(n + 1).hex(8)}00000000\n").join("")
}

fn slow_variables(declared: Layout, known: Keys, reach: Reach) -> List<Text> {
  var counter = Counter(reach)
  counter.newly_slow_variables(declared, known)
}

fn is_slow(type_text: Str, key_lines: Str = "", reach: Reach = search.default_reach) -> Bool {
  declared = layout.parse("module A \{ x: {type_text} }")
  slow_variables(declared, keys_of(key_lines), reach).size > 0
}

test "a search is long if it makes over a billion visits" {
  expect is_slow("[[[[[[u8]]]]]]")
  expect is_slow("[map<address, u256>; 1000000001]")
  expect not is_slow("[map<address, u256>; 1000000000]")
  expect not is_slow("map<address, map<address, u256>>", addresses(10_000))
  expect not is_slow(each("[u256; 1073741824]", "[u8]"), reach: 1 << 32)
}

test "an index that's a known key counts only if it's out of reach" {
  expect not is_slow("[[u8]]", "999999999\n4294967296\n-1", 1_000_000_000)
  expect is_slow("[[u8]]", each("1000000000", "4294967295"), 1_000_000_000)
}

test "a map that no key fits costs nothing, whatever it holds" {
  expect not is_slow("map<u8, [[[[[[u8]]]]]]>", "256")
  expect is_slow("map<u8, [[[[[[u8]]]]]]>", "255")
}

test "each variable is counted by itself, and they're named in their order" {
  declared = layout.parse(`
    struct Round { total: u256, paid: map<address, u256> }
    module Farm { rounds: map<u256, [Round]>, few: [Round], deep: [[[[[[u8]]]]]] }
    module Round { a: [[[[[u8]]]]; 900], b: [[[[[u8]]]]; 900], again: map<u256, [Round]> }
    `)
  known = keys_of(addresses(10_000) + List.filled_by(100, n => "{n + 1}").join("\n"))
  expect slow_variables(declared, known, 100) == ["Farm.rounds", "Farm.deep", "Round.again"]
  expect slow_variables(declared, known, 0) == ["Farm.rounds", "Farm.deep", "Round.again"]
  expect slow_variables(declared, Keys.new(), 100) == ["Farm.deep"]
}

test "a variable is named once, as soon as the keys make it slow" {
  declared = layout.parse(`module A { late: map<u8, [[[[[[u8]]]]]]>, early: [[[[[[u8]]]]]] }`)
  var counter = Counter(100)
  expect counter.newly_slow_variables(declared, Keys.new()) == ["A.early"]
  expect counter.newly_slow_variables(declared, keys_of("1")) == ["A.late"]
  expect counter.newly_slow_variables(declared, keys_of("1\n2")).is_empty()
}

test "a count with hundreds of digits takes no longer than a small one" {
  expect is_slow("[".repeat(99) + "u8" + "]".repeat(99), reach: 1 << 32)

  var text = `struct S0 { x: u8 }`
  for n in 0..49 {
    text.add(" struct S{n + 1} \{ a: [S{n}], b: map<bool, S{n}> }")
  }

  declared = layout.parse(text + ` module A { x: S49 }`)
  expect slow_variables(declared, Keys.new(), 1 << 32) == ["A.x"]
}

test "keys are counted for just the types that they fit" {
  var lines = List<Text>()
  for bits in 0..256 {
    power = "0x{1 << (bits % 4)}{"0".repeat(bits / 4)}"
    one_less = "0x{(1 << (bits % 4)) - 1}{"f".repeat(bits / 4)}"
    lines.extend([power, one_less, "-{power}", "-{one_less}"])
  }

  known = keys_of(lines.join("\n"))
  var counter = Counter(0)
  counter.catch_up(known)
  for kind in [shapes.Kind.unsigned, :signed] {
    for width in 1..=32 {
      key_type = Scalar { kind, width }
      expect counter.count_keys(key_type) == known.all.count(key => key_type.holds(key))
    }
  }
}

// Each layer is wrapped around the type so far.
type Layer = fixed | growing | bool_map | small_map | signed_map | twice
type Layers = List<Layer> where it.size <= 5
type SmallReach = Int where 0 <= it <= 3

table SampleKey | text: Str {
  one           | "1"
  two           | "2"
  large         | "200"
  past_items    | "4294967296"
  negative      | "-1"
}

// Walks through every entry and item, one at a time.
fn walk(shape: Shape, known: Keys, reach: Int) -> Int {
  var inner = List<Frozen<Shape>>()
  match shape.form {
    :scalar(_) => {}
    :record(fields) => return fields.sum(field => walk(field.shape, known, reach))
    :fixed_array(items) => if items.shape.has_derived_slots {
      inner.grow_by(items.count, items.shape)
    }
    :growing_array(items) => for index in 0..256 {
      is_searched = index < reach or known.all.has(Word.of(u64(index)))
      if is_searched and items.shape.has_derived_slots { inner.push(items.shape) }
    }
    :mapping(key_type, value) => {
      tried = if key_type.kind is :boolean { keys_of("0\n1") } else { known }
      for key in tried.all {
        if key_type.holds(key) { inner.push(value) }
      }
    }
  }

  inner.sum(each => 1 + walk(each, known, reach))
}

test "the count is what a walk would visit, as keys are found too" (
  layers: Layers,
  listed: [SampleKey],
  found: [SampleKey; 2],
  reach: SmallReach,
) {
  var structs = "", type_text = "u8"
  for at, layer in layers {
    if layer is :twice {
      structs.add("struct S{at} \{ a: {type_text}, n: u8, b: {type_text} } ")
    }

    type_text = match layer {
      :fixed => "[{type_text}; 3]"
      :growing => "[{type_text}]"
      :bool_map => "map<bool, {type_text}>"
      :small_map => "map<u8, {type_text}>"
      :signed_map => "map<i64, {type_text}>"
      :twice => "S{at}"
    }
  }

  shape = layout.parse("{structs} module A \{ x: {type_text} }").modules[0].variables()[0].shape
  var known = keys_of(listed.map(key => key.text).join("\n"))
  var counter = Counter(reach)
  counter.catch_up(known)
  expect counter.visits_in(shape) == walk(shape, known, reach)

  for key in found {
    known.add_line(key.text)
    counter.catch_up(known)
    expect counter.visits_in(shape) == walk(shape, known, reach)
  }
}
