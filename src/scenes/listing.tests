// The layout command.
import server/scenarios { CommandResult, run_command, write_file }
import ../main { located_slot, token, with_tool }
import ../word { Word, decimal_of }

test "layout lists the variables, and exits with 1 if modules share a slot" with scenarios {
  with_tool(() => {
    expect run_command("layout token") == CommandResult {
      stdout: """
        module Token
          owner: address at slot 0, bytes 0-19
          paused: bool at slot 0, byte 20
          balances: map<address, u256> at slot 1

        """,
    }

    write_file("both", token + `module Proxy { admin: address }`)
    expect run_command("layout both").exit_code == 1
  })
}

test "layout flags a module that lies on another's items" with scenarios {
  with_tool(() => {
    // This is the slot of Token.holders[2].
    slot = "0xb862f3277f7d1cc3309868eedb59f135fe0f69bff26bd4af5cb003b563b90b78"
    write_file(
      "layout",
      """
        module Token \{ owner: address, holders: [address], balances: map<address, u256> }
        module Rewards at {slot} \{ admin: address, paused: bool }
        """,
    )
    expect run_command("layout layout") == CommandResult {
      exit_code: 1,
      stdout: """
        module Token
          owner: address at slot 0, bytes 0-19
          holders: [address] at slot 1
          balances: map<address, u256> at slot 2
        module Rewards
          admin: address at slot {slot}, bytes 0-19
            !! shares a slot with Token.holders[2]
          paused: bool at slot {slot}, byte 20
            !! shares a slot with Token.holders[2]

        """,
    }
  })
}

test "layout names a whole entry, by a key from any of its files" with scenarios {
  with_tool(() => {
    // Pool.loans[ann] has the slots that end in 0 and 1.
    stem = "0x88a5ba20517c622b8303fd0fb33257318fe5d293dd17f351488b3436c9f6779"
    write_file(
      "layout",
      """
        struct Loan \{ borrower: address, amount: u256 }
        module Pool \{ loans: map<address, Loan> }
        module Fees at {stem}1 \{ rate: u256, cap: u256 }
        """,
    )
    write_file("users", "ann = 0xa1\n")
    write_file("more", "bob = 0xb0b\n")
    above = """
      module Pool
        loans: map<address, Loan> at slot 0
      module Fees
        rate: u256 at slot {stem}1, bytes 0-31

      """
    below = "  cap: u256 at slot {stem}2, bytes 0-31\n"
    expect run_command("layout layout -k more") == CommandResult { stdout: above + below }
    expect run_command("layout layout -k users --keys more") == CommandResult {
      exit_code: 1,
      stdout: above + "    !! shares a slot with Pool.loans[ann]\n" + below,
    }
  })
}

test "layout names the lowest item in a variable's slots, up to an array's last" with scenarios {
  with_tool(() => {
    // The items of A.fees have the slots that end in 11cf6c66 to 31cf6c65.
    stem = "0xd13850a22d58ca6d91288ba6c2a3951174408059cc17c4ea594087e0"
    write_file(
      "layout",
      """
        module A \{ fees: [u32] }
        module Low at {stem}11cf6c64 \{ a: u256, gap: [u256; 3], b: u8 }
        module High at {stem}31cf6c65 \{ c: u256, d: u256 }
        """,
    )
    expect run_command("layout layout") == CommandResult {
      exit_code: 1,
      stdout: """
        module A
          fees: [u32] at slot 0
        module Low
          a: u256 at slot {stem}11cf6c64, bytes 0-31
          gap: [u256; 3] at slots {stem}11cf6c65-{stem}11cf6c67
            !! shares a slot with A.fees[0]
          b: u8 at slot {stem}11cf6c68, byte 0
            !! shares a slot with A.fees[16]
        module High
          c: u256 at slot {stem}31cf6c65, bytes 0-31
            !! shares a slot with A.fees[4294967288]
          d: u256 at slot {stem}31cf6c66, bytes 0-31

        """,
    }
  })
}

test "layout lists entries after variables, and those of a variable's own module" with scenarios {
  with_tool(() => {
    write_file(
      "layout",
      `
        module A { owner: address, notes: map<bytes32, u8>, logs: map<bytes32, [u8]> }
        module Proxy { admin: address }
        `,
    )

    // These keys put A.notes[first] and A.logs[second] at slot 0.
    write_file(
      "keys",
      """
        second = 0x45c488af05a6aef6785a74e6bf098d6c89a6e0b046bd0632aaf10abb95f176e5
        first = 0x5df69b20b88d17959b112601a4d8945892956d8c18157eb2034fb6711440da7d
        """,
    )
    expect run_command("layout layout -k keys") == CommandResult {
      exit_code: 1,
      stdout: """
        module A
          owner: address at slot 0, bytes 0-19
            !! shares a slot with Proxy.admin
            !! shares a slot with A.notes[first]
            !! shares a slot with A.logs[second]
          notes: map<bytes32, u8> at slot 1
          logs: map<bytes32, [u8]> at slot 2
        module Proxy
          admin: address at slot 0, bytes 0-19
            !! shares a slot with A.owner
            !! shares a slot with A.notes[first]
            !! shares a slot with A.logs[second]

        """,
    }
  })
}

test "--reach lets layout look inside an item that's further in" with scenarios {
  with_tool(() => {
    // This is the slot of Farm.rounds[100].paid[ann][6].
    slot = "0x14aecc0a3008f9ac5d166103174c04de241dda8629df6192e10c52b2c44ee6df"
    write_file(
      "layout",
      """
        struct Round \{ total: u256, paid: map<address, [u128]> }
        module Farm \{ rounds: [Round] }
        module Gift at {slot} \{ to: address }
        """,
    )
    write_file("keys", "ann = 0xa1\n")
    listed = """
      module Farm
        rounds: [Round] at slot 0
      module Gift
        to: address at slot {slot}, bytes 0-19

      """
    expect run_command("layout layout -k keys") == CommandResult { stdout: listed }
    expect run_command("layout layout -k keys --reach 101") == CommandResult {
      exit_code: 1,
      stdout: listed + "    !! shares a slot with Farm.rounds[100].paid[ann][6]\n",
    }
  })
}

const busy = `
  struct Pair { low: u8, high: u256, inner: map<bool, u8> }
  module A { bytes: [u8], pairs: [Pair], sides: map<bool, Pair>, lists: map<bool, [u128]> }
  `

// Some slots that A derives. The last one is out of reach.
table Landmark | path: Str {
  first_item   | "A.bytes[0]"
  last_item    | "A.bytes[4294967295]"
  entry        | "A.sides[true].low"
  entry_items  | "A.lists[false][0]"
  near_entry   | "A.pairs[99].inner[true]"
  far_entry    | "A.pairs[100].inner[true]"
}

type Offset = Int where 0 <= it < 12
type Span = Int where 1 <= it <= 3

test "layout marks a variable just when explain would contest one of its slots" (
  offset: Offset,
  spans: [Span; 3],
) with scenarios {
  with_tool(() => {
    write_file("layout", busy)
    landmark = word.parse(located_slot("layout", each(Landmark.all).path)) else panic("it's a slot")
    base = landmark.minus(Word.of(8)).plus(offset)
    var declared = "{busy} module B at {decimal_of(base)} \{"
    for variable, span in spans { declared.add(" v{variable}: [u256; {span}]") }
    write_file("layout", declared + " }")

    is_contested = List.filled_by(spans.sum(), n => {
      write = "{decimal_of(base.plus(n))} 0 0"
      run_command("explain layout -", input: write).stdout.contains("!! contested")
    })

    listed = run_command("layout layout")
    paragraphs = listed.stdout.split_text("\n  v").list()[1..].list()
    for variable, span in spans {
      start = spans[..variable].sum()
      expect paragraphs[variable].contains("!!") == is_contested[start..start + span].has(true)
    }

    expect listed.exit_code == if is_contested.has(true) { 1 } else { 0 }
  })
}
