pub fn slot_of(name: Str, declared: Layout) -> Word { parse(name, declared, Keys.new()).place.slot }

const sample = `
  struct Order { price: u256, amount: u64, is_open: bool }
  module Market at 10 {
    fees: [u80; 4]
    orders: [Order]
    votes: map<address, map<i8, Order>>
  }
  `

fn ann() -> Keys {
  keys.keys_of("ann = 0xa1") catch _ { panic("the key is valid") }
}

fn spot(path: Str) -> (Word, Int) {
  declared = layout.parse(sample)
  Located { route, place, .. } = parse(path, declared, ann())
  var name = ""
  route.add_name(declared, ann(), edit name)
  expect name == path
  expect route.locate(declared)?.slot == place.slot
  (place.slot, place.offset)
}

fn problem(path: Str) -> Text {
  declared = layout.parse(sample)
  _ = parse(path, declared, ann()) catch e { return e.message }
  "accepted"
}

test "a route leads through arrays, maps and structs" {
  expect spot("Market.fees[2]") == (Word.of(10), 20)
  expect spot("Market.fees[3]") == (Word.of(11), 0)
  expect spot("Market.orders") == (Word.of(12), 0)
  expect spot("Market.orders[3].is_open") == (mix.first_item(Word.of(12)).plus(7), 8)

  inner = mix.MapMixer(Word.of(13)).entry(Word.of(0xa1))
  expect spot("Market.votes[ann][-2].amount")
    == (mix.MapMixer(inner).entry(Word.of(2).negated()).plus(1), 0)
}

test "only a growing array has a length, and it has no parts" {
  expect problem("Market.orders.length") == "accepted"
  expect problem("Market.orders.lengths") == "[Order] has no .lengths"
  expect problem("Market.orders.length[0]") == "u32 has no [0]"
  expect problem("Market.orders.length.length") == "u32 has no .length"
  expect problem("Market.fees.length") == "[u80; 4] has no .length"
}

const every_kind = `
  struct Node { a: u8, ab: [i16; 3], length: map<bytes32, [u8]>, b: map<bool, map<i256, u8>> }
  module A { a: map<address, map<i8, Node>>, b: [Node], c: map<u256, map<bytes1, [Node; 2]>> }
  module AB at 1 { b: Node, a: map<u8, map<i72, Node>> }
  `

// Half of the keys are ann's, which is printed as a name only for some types.
data Choice { index: ItemIndex, bits: Word, is_ann: Bool }

fn Choice.step_from(self, form: shapes.Form) -> Step? {
  match form {
    :scalar(_) => none
    :record(fields) => :field(@index % fields.size)
    :fixed_array(items) | :growing_array(items) => :item(@index % items.count)
    :mapping(key_type, _) => {
      bits = if @is_ann { Word.of(0xa1) } else { @bits }
      :key(match key_type.kind {
        :boolean => Word.of(u64(@index % 2))
        :signed => bits.sign_extended(key_type.width)
        :address | :unsigned | :raw_bytes => bits.field(0, key_type.width)
      })
    }
  }
}

test "a printed name reads back as its route" (is_first: Bool, choices: [Choice; 8]) {
  declared = layout.parse(every_kind)
  var route = Route { module: if is_first { 0 } else { 1 }, steps: [] }
  for choice in choices {
    place = route.locate(declared) else panic("each step fits its type")
    route.steps.push(choice.step_from(place.shape.form) else break)
    var name = ""
    route.add_name(declared, ann(), edit name)
    expect parse(name, declared, ann()).route == route
  }
}

test "a route to nothing is refused" {
  expect problem("Shop.fees") == "expected a module's name"
  expect problem("Market.tax") == "Market has no .tax"
  expect problem("Market.fees[4]") == "[u80; 4] has no [4]"
  expect problem("Market.orders[4294967296]") == "[Order] has no [4294967296]"
  expect problem("Market[0]") == "Market has no [0]"
  expect problem("Market.votes.price") == "map<address, map<i8, Order>> has no .price"
  expect problem("Market.fees[0][0]") == "u80 has no [0]"
  expect problem("Market.votes[ann][128]") == "map<i8, Order> has no [128]"
  expect problem("Market.votes[bob]") == "[bob] isn't a number or a known key"
  expect problem("Market.votes[ann") == "expected `]`"
}
