import ./keys { Keys }

const sample = `
  module A { low: u8, middle: u16, high: u8, list: [u8], votes: map<u8, u8> }
  module B { wide: u16 }
  `

fn claim_on(slot: u64, name: Str) -> Claim? {
  declared = layout.parse(sample)
  Claim.derive(routes.parse(name, declared, Keys.new()).route, declared, Word.of(slot))
}

fn explained(slot: u64, names: [Str], before: u64, after: u64) -> Explanation {
  claims = names.map(name => claim_on(slot, name) else panic("{name} isn't at slot {slot}"))
  write = Write {
    line_number: 1,
    slot: Word.of(slot),
    before: Word.of(before),
    after: Word.of(after),
  }

  explain(write, claims)
}

test "a claim has to lead to its slot" {
  expect claim_on(1, "A.list")?.role == :array_length
  expect claim_on(0, "A.list") is none
  expect claim_on(2, "A.votes[0]") is none
}

test "unchanged neighbors are left out, and changed padding is unexplained" {
  expect explained(0, ["A.low", "A.middle", "A.high"], 0x0000_0000_0900_0007, 0x0100_0101_0901_0007)
    == Explanation {
      is_contested: false,
      mentions: [Mention { index: 1, is_changed: true }],
      unexplained: [ByteRun { offset: 4, width: 2 }, ByteRun { offset: 7, width: 1 }],
    }
}

test "a contested slot shows every claim, even if their bytes don't overlap" {
  expect explained(0, ["A.high", "B.wide"], 0, 1) == Explanation {
    is_contested: true,
    mentions: [Mention { index: 0, is_changed: false }, Mention { index: 1, is_changed: true }],
    unexplained: [],
  }
}

test "a length explains four bytes, and a map's own slot none" {
  expect explained(1, ["A.list"], 0, 0x1_0100_0000).unexplained == [ByteRun { offset: 4, width: 1 }]
  expect explained(2, ["A.votes"], 0, 1) == Explanation {
    is_contested: false,
    mentions: [],
    unexplained: [ByteRun { offset: 0, width: 1 }],
  }
}
