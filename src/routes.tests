const sample = `
  struct Order { price: u256, amount: u64, is_open: bool }
  module Market at 10 {
    fees: [u80; 4]
    orders: [Order]
    votes: map<address, map<i8, Order>>
  }
  `

fn ann() -> Keys {
  var known = Keys.new()
  known.add_line("ann = 0xa1") catch _ { panic("the key is valid") }
  known
}

fn spot(path: Str) -> (Word, Int) {
  declared = layout.parse(sample)
  (route, place) = parse(path, declared, ann())
  var name = ""
  route.add_name(declared, ann(), edit name)
  expect name == path
  expect route.locate(declared)?.slot == place.slot
  (place.slot, place.offset)
}

fn problem(path: Str) -> Text {
  declared = layout.parse(sample)
  _ = parse(path, declared, ann()) catch e { return e.message }
  "accepted"
}

test "a route leads through arrays, maps and structs" {
  expect spot("Market.fees[2]") == (Word.of(10), 20)
  expect spot("Market.fees[3]") == (Word.of(11), 0)
  expect spot("Market.orders") == (Word.of(12), 0)
  expect spot("Market.orders[3].is_open") == (mix.first_item(Word.of(12)).plus(7), 8)

  inner = mix.MapMixer(Word.of(13)).entry(Word.of(0xa1))
  expect spot("Market.votes[ann][-2].amount")
    == (mix.MapMixer(inner).entry(Word.of(2).negated()).plus(1), 0)
}

test "a route to nothing is refused" {
  expect problem("Shop.fees") == "expected a module's name"
  expect problem("Market.tax") == "Market has no .tax"
  expect problem("Market.fees[4]") == "[u80; 4] has no [4]"
  expect problem("Market.orders[4294967296]") == "[Order] has no [4294967296]"
  expect problem("Market.fees[0][0]") == "u80 has no [0]"
  expect problem("Market.votes[ann][128]") == "map<i8, Order> has no [128]"
  expect problem("Market.votes[bob]") == "[bob] isn't a number or a known key"
  expect problem("Market.votes[ann") == "expected `]`"
}
