// These tests, and those in scenes/, run the real main on a simulated machine.
import server/scenarios { CommandResult, read_file, run_command, start_command, write_file }
import ./word { Word }

pub const token = `module Token { owner: address, paused: bool, balances: map<address, u256> }`

pub fn with_tool(scene: fn()) {
  scenarios.run(main, autostart: false, files: [("token", token)], scene)
}

pub fn refusal(message: Str) -> CommandResult {
  CommandResult { exit_code: 2, stderr: "slotlens: {message}\n" }
}

pub fn slot_of(layout_file: Str, name: Str) -> Text {
  run_command("locate {layout_file} {name}").stdout.words().list()[4].trim_suffix(",")
}

pub fn decimal_of(slot: Word) -> Text {
  var text = ""
  slot.add_decimal(edit text)
  text
}

test "explain exits with 1 for an unexplained byte, a contested slot or a warning" with scenarios {
  with_tool(() => {
    write_file("keys", "ann = 0xa1\nbob = 0xb0b\n")
    write_file("writes", "# a new owner\r\n0 0xa1 0xb0b\r\n")
    expect run_command("explain token writes --keys keys") == CommandResult {
      stdout: """
        line 2: slot 0
          Token.owner: ann -> bob  (address, bytes 0-19)
        1 write, 1 named change, 0 unexplained bytes, 0 contested slots, 0 warnings

        """,
    }

    expect run_command("explain token -", input: "").exit_code == 0
    expect run_command("explain token -", input: "9 0 1").exit_code == 1
    expect run_command("explain token -", input: "0 0 1\n0 2 3").exit_code == 1
    write_file("both", token + `module Proxy { admin: address }`)
    expect run_command("explain both writes").exit_code == 1
  })
}

test "one marked write among a thousand clean ones decides the exit code" with scenarios {
  with_tool(() => {
    write_file("layout", `module A { x: u256, y: u8, z: u256 } module B at 2 { z: u8 }`)
    clean = "0 0 1\n0 1 0\n".repeat(500)
    expect run_command("explain layout -", input: clean).exit_code == 0
    for marked in ["9 0 1\n", "2 0 1\n", "1 0 1\n1 2 3\n"] {
      expect run_command("explain layout -", input: marked + clean).exit_code == 1
      expect run_command("explain layout -", input: clean + marked).exit_code == 1
    }
  })
}

test "a second file of keys doesn't hide a contest that the first one shows" with scenarios {
  with_tool(() => {
    write_file("layout", `module A { owner: u8, notes: map<bytes32, u8> }`)
    write_file("forged", "0x5df69b20b88d17959b112601a4d8945892956d8c18157eb2034fb6711440da7d")
    write_file("users", "ann = 0xa1")
    result = run_command("explain layout - -k forged -k users", input: "0 1 2")
    expect result.stdout.lines()[1] == "  !! contested: variables of A collide here"
    expect result.exit_code == 1
  })
}

type KeyFile = first | second | third

test "keys count the same, however they're spread over files" (homes: [KeyFile; 3]) with scenarios {
  with_tool(() => {
    var options = "", names = "", changes = ""
    for file in KeyFile.all {
      var listed = "# {file.name}\n"
      for n, home in homes {
        if home == file { listed.add("key{n} = {n}\n") }
      }

      write_file(file.name, listed)
      options.add(" -k {file.name}")
    }

    for n in 0..homes.size {
      names.add(" Token.balances[{n}]")
      changes.add("{slot_of("token", "Token.balances[{n}]")} 0 1\n")
    }

    for command in ["explain token -{options}", "locate token{names}{options}"] {
      printed = run_command(command, input: changes).stdout
      for n in 0..homes.size { expect printed.count("Token.balances[key{n}]: ") == 1 }
    }

    // A mistake is placed within its own file.
    write_file(homes[0].name, "ann = 7\nann = 8\n")
    expect run_command("locate token Token{options}")
      == refusal("{homes[0].name}:2: another key has this name")
  })
}

test "--reach finds an array inside an item that's further in" with scenarios {
  with_tool(() => {
    write_file("grid", `module A { grid: [[u256]] }`)
    write_file("writes", "{slot_of("grid", "A.grid[100][0]")} 0 1")
    expect run_command("explain grid writes").stdout.contains("?? unexplained byte 0")
    expect run_command("explain grid writes --reach 101").stdout.contains("A.grid[100][0]: 0 -> 1")
  })
}

test "by default, the first 100 items and the 100 below each length are searched" with scenarios {
  with_tool(() => {
    write_file("rounds", `module A { r: [map<bool, u8>] }`)
    for (lengths, searched, skipped) in [
      ("", [0, 99], [100, 499]),
      ("0 1000 500", [400, 499], [399, 500]),
      ("0 1000 500", [900, 999], [899, 1000]),
    ] {
      for index in searched.list() + skipped.list() {
        name = "A.r[{index}][true]"
        result = run_command("explain rounds -", input: "{lengths}\n{slot_of("rounds", name)} 0 1")
        expect result.stdout.contains("  {name}: 0 -> 1") == searched.has(index)
        expect result.exit_code == if searched.has(index) { 0 } else { 1 }
      }
    }
  })
}

const example_layout: [u8] = embed "../examples/vault.layout"
const example_keys: [u8] = embed "../examples/vault.keys"
const example_writes: [u8] = embed "../examples/vault.writes"
const example_report: [u8] = embed "../examples/vault.report"

test "the README's example" with scenarios {
  with_tool(() => {
    write_file("layout", example_layout)
    write_file("keys", example_keys)
    write_file("writes", example_writes)
    expect run_command("explain layout writes --keys keys")
      == CommandResult { exit_code: 1, stdout: example_report.utf8_lossy() }
  })
}

test "a comment ends at a CR, and doesn't hide the writes below it" with scenarios {
  with_tool(() => {
    expect run_command("explain token -", input: "# SLOT OLD NEW\r9 0 1\r") == CommandResult {
      exit_code: 1,
      stdout: """
        line 2: slot 9
          ?? unexplained byte 0: 0x00 -> 0x01
        1 write, 0 named changes, 1 unexplained byte, 0 contested slots, 0 warnings

        """,
    }
  })
}

table LineBreak | written: Str {
  lf            | "\n"
  cr_lf         | "\r\n"
  cr            | "\r"
  cr_cr_lf      | "\r\r\n"
}

data LineEnd { has_comment: Bool, line_break: LineBreak, has_blank_after: Bool }

fn LineEnd.breaks(self) -> Int {
  if @has_blank_after { 2 } else { 1 }
}

fn file_of(lines: [Str; 2], ends: [LineEnd; 2]) -> Text {
  var text = ""
  for at, end in ends {
    text.add(lines[at])
    if end.has_comment { text.add(" # a note") }
    text.add(end.line_break.written.repeat(end.breaks()))
  }

  text
}

test "every line of each file is read and counted, however it ends" (ends: [LineEnd; 2])
    with scenarios {
  with_tool(() => {
    write_file("layout", file_of([`module A { x: address }`, `module B { y: address }`], ends))
    write_file("keys", file_of(["ann = 1", "bob = 2"], ends))
    write_file("writes", file_of(["0 1 2", "9 0 0"], ends))
    expect run_command("explain layout writes -k keys").stdout.lines() == [
      "line 1: slot 0",
      "  !! contested: claimed by A and B",
      "  A.x: ann -> bob  (address, bytes 0-19)",
      "  B.y: ann -> bob  (address, bytes 0-19)",
      "line {1 + ends[0].breaks()}: slot 9, no change",
      "2 writes, 2 named changes, 0 unexplained bytes, 1 contested slot, 0 warnings",
    ]

    // They're read in the opposite order, so each new mistake is the first to be found.
    for name in ["writes", "keys", "layout"] {
      good_lines = read_file(name) else panic("it was just written")
      write_file(name, "{good_lines}?")
      result = run_command("explain layout writes -k keys")
      expect result.exit_code == 2
      expect result.stderr.starts_with("slotlens: {name}:{1 + ends.sum(end => end.breaks())}:")
    }
  })
}

test "layout lists the variables, and exits with 1 if modules share a slot" with scenarios {
  with_tool(() => {
    expect run_command("layout token") == CommandResult {
      stdout: """
        module Token
          owner: address at slot 0, bytes 0-19
          paused: bool at slot 0, byte 20
          balances: map<address, u256> at slot 1

        """,
    }

    write_file("both", token + `module Proxy { admin: address }`)
    expect run_command("layout both").exit_code == 1
  })
}

test "layout flags a module that lies on another's items" with scenarios {
  with_tool(() => {
    slot = "0xb862f3277f7d1cc3309868eedb59f135fe0f69bff26bd4af5cb003b563b90b78"
    write_file(
      "layout",
      """
        module Token \{ owner: address, holders: [address], balances: map<address, u256> }
        module Rewards at {slot} \{ admin: address, paused: bool }
        """,
    )
    expect run_command("layout layout") == CommandResult {
      exit_code: 1,
      stdout: """
        module Token
          owner: address at slot 0, bytes 0-19
          holders: [address] at slot 1
          balances: map<address, u256> at slot 2
        module Rewards
          admin: address at slot {slot}, bytes 0-19
            !! shares a slot with Token.holders[2]
          paused: bool at slot {slot}, byte 20
            !! shares a slot with Token.holders[2]

        """,
    }
  })
}

test "layout names a whole entry, by a key from any of its files" with scenarios {
  with_tool(() => {
    stem = "0x88a5ba20517c622b8303fd0fb33257318fe5d293dd17f351488b3436c9f6779"
    write_file(
      "layout",
      """
        struct Loan \{ borrower: address, amount: u256 }
        module Pool \{ loans: map<address, Loan> }
        module Fees at {stem}1 \{ rate: u256, cap: u256 }
        """,
    )
    write_file("users", "ann = 0xa1\n")
    write_file("more", "bob = 0xb0b\n")
    above = """
      module Pool
        loans: map<address, Loan> at slot 0
      module Fees
        rate: u256 at slot {stem}1, bytes 0-31

      """
    below = "  cap: u256 at slot {stem}2, bytes 0-31\n"
    expect run_command("layout layout -k more") == CommandResult { stdout: above + below }
    expect run_command("layout layout -k users --keys more") == CommandResult {
      exit_code: 1,
      stdout: above + "    !! shares a slot with Pool.loans[ann]\n" + below,
    }
  })
}

test "layout names the lowest item in a variable's slots, up to an array's last" with scenarios {
  with_tool(() => {
    stem = "0xd13850a22d58ca6d91288ba6c2a3951174408059cc17c4ea594087e0"
    write_file(
      "layout",
      """
        module A \{ fees: [u32] }
        module Low at {stem}11cf6c64 \{ a: u256, gap: [u256; 3], b: u8 }
        module High at {stem}31cf6c65 \{ c: u256, d: u256 }
        """,
    )
    expect run_command("layout layout") == CommandResult {
      exit_code: 1,
      stdout: """
        module A
          fees: [u32] at slot 0
        module Low
          a: u256 at slot {stem}11cf6c64, bytes 0-31
          gap: [u256; 3] at slots {stem}11cf6c65-{stem}11cf6c67
            !! shares a slot with A.fees[0]
          b: u8 at slot {stem}11cf6c68, byte 0
            !! shares a slot with A.fees[16]
        module High
          c: u256 at slot {stem}31cf6c65, bytes 0-31
            !! shares a slot with A.fees[4294967288]
          d: u256 at slot {stem}31cf6c66, bytes 0-31

        """,
    }
  })
}

test "layout lists entries after variables, and those of a variable's own module" with scenarios {
  with_tool(() => {
    write_file(
      "layout",
      `
        module A { owner: address, notes: map<bytes32, u8>, logs: map<bytes32, [u8]> }
        module Proxy { admin: address }
        `,
    )
    write_file(
      "keys",
      """
        second = 0x45c488af05a6aef6785a74e6bf098d6c89a6e0b046bd0632aaf10abb95f176e5
        first = 0x5df69b20b88d17959b112601a4d8945892956d8c18157eb2034fb6711440da7d
        """,
    )
    expect run_command("layout layout -k keys") == CommandResult {
      exit_code: 1,
      stdout: """
        module A
          owner: address at slot 0, bytes 0-19
            !! shares a slot with Proxy.admin
            !! shares a slot with A.notes[first]
            !! shares a slot with A.logs[second]
          notes: map<bytes32, u8> at slot 1
          logs: map<bytes32, [u8]> at slot 2
        module Proxy
          admin: address at slot 0, bytes 0-19
            !! shares a slot with A.owner
            !! shares a slot with A.notes[first]
            !! shares a slot with A.logs[second]

        """,
    }
  })
}

test "--reach lets layout look inside an item that's further in" with scenarios {
  with_tool(() => {
    slot = "0x14aecc0a3008f9ac5d166103174c04de241dda8629df6192e10c52b2c44ee6df"
    write_file(
      "layout",
      """
        struct Round \{ total: u256, paid: map<address, [u128]> }
        module Farm \{ rounds: [Round] }
        module Gift at {slot} \{ to: address }
        """,
    )
    write_file("keys", "ann = 0xa1\n")
    listed = """
      module Farm
        rounds: [Round] at slot 0
      module Gift
        to: address at slot {slot}, bytes 0-19

      """
    expect run_command("layout layout -k keys") == CommandResult { stdout: listed }
    expect run_command("layout layout -k keys --reach 101") == CommandResult {
      exit_code: 1,
      stdout: listed + "    !! shares a slot with Farm.rounds[100].paid[ann][6]\n",
    }
  })
}

const busy = `
  struct Pair { low: u8, high: u256, inner: map<bool, u8> }
  module A { bytes: [u8], pairs: [Pair], sides: map<bool, Pair>, lists: map<bool, [u128]> }
  `

// Some slots that A derives. The last one is out of reach.
table Landmark | path: Str {
  first_item   | "A.bytes[0]"
  last_item    | "A.bytes[4294967295]"
  entry        | "A.sides[true].low"
  entry_items  | "A.lists[false][0]"
  near_entry   | "A.pairs[99].inner[true]"
  far_entry    | "A.pairs[100].inner[true]"
}

type Offset = Int where 0 <= it < 12
type Span = Int where 1 <= it <= 3

test "layout marks a variable just when explain would contest one of its slots" (
  offset: Offset,
  spans: [Span; 3],
) with scenarios {
  with_tool(() => {
    write_file("layout", busy)
    landmark = word.parse(slot_of("layout", each(Landmark.all).path)) else panic("it's a slot")
    base = landmark.minus(Word.of(8)).plus(offset)
    var declared = "{busy} module B at {decimal_of(base)} \{"
    for variable, span in spans { declared.add(" v{variable}: [u256; {span}]") }
    write_file("layout", declared + " }")

    is_contested = List.filled_by(spans.sum(), n => {
      write = "{decimal_of(base.plus(n))} 0 0"
      run_command("explain layout -", input: write).stdout.contains("!! contested")
    })

    listed = run_command("layout layout")
    paragraphs = listed.stdout.split_text("\n  v").list()[1..].list()
    for variable, span in spans {
      start = spans[..variable].sum()
      expect paragraphs[variable].contains("!!") == is_contested[start..start + span].has(true)
    }

    expect listed.exit_code == if is_contested.has(true) { 1 } else { 0 }
  })
}

test "locate prints each name's place, or nothing if one is wrong" with scenarios {
  with_tool(() => {
    write_file("keys", "ann = 0xa1\n")
    found = run_command("locate token Token.paused Token.balances[0xa1] --keys keys").stdout.lines()
    expect found[0] == "Token.paused: bool at slot 0, byte 20"
    expect found[1].starts_with("Token.balances[ann]: u256 at slot 0x")
    expect run_command("locate token Token.paused Token.x") == refusal("Token.x: Token has no .x")

    write_file("keys", "ann = 1\nann = 2\n")
    expect run_command("locate token Token -k keys") == refusal("keys:2: another key has this name")
    expect run_command("locate token Token -k nothing")
      == refusal("nothing: no such file or folder")
  })
}

test "locate takes an array's length by the name that a report gives it" with scenarios {
  with_tool(() => {
    write_file("list", `module A { x: u8, list: [u8] }`)
    expect run_command("explain list -", input: "1 0 1").stdout.lines()[1]
      == "  A.list.length: 0 -> 1  (u32, bytes 0-3)"
    expect run_command("locate list A.list.length")
      == CommandResult { stdout: "A.list.length: u32 at slot 1, bytes 0-3\n" }
  })
}

test "an address of zero is shown in hex, though other zeros keep their key's name" with scenarios {
  with_tool(() => {
    write_file(
      "layout",
      `module P { owner: address, admin_of: map<bytes32, bytes32>, delegate: map<address, address> }`,
    )
    write_file("keys", "ann = 0xa1\nADMIN_ROLE = 0\nMINTER = 0x77\n")
    changes = """
      0 161 0
      0xf1a46688a0832689651775656917657508c7417648c49fb78d5c5560fbcc16c 119 0
      0x5ef78aecfa30460e0deae6cfbf1dd2a4a41edb676a9bcd6634f27eabba7669ff 0 119
      0xe7e1463009544260be4ab74cb561e4cdb5747aa1094212e6141be0ff89380eeb 0 161
      """
    expect run_command("explain layout - -k keys", input: changes) == CommandResult {
      stdout: """
        line 1: slot 0
          P.owner: ann -> 0x0000000000000000000000000000000000000000  (address, bytes 0-19)
        line 2: slot 0x0f1a46688a0832689651775656917657508c7417648c49fb78d5c5560fbcc16c
          P.admin_of[MINTER]: MINTER -> ADMIN_ROLE  (bytes32, bytes 0-31)
        line 3: slot 0x5ef78aecfa30460e0deae6cfbf1dd2a4a41edb676a9bcd6634f27eabba7669ff
          P.admin_of[ADMIN_ROLE]: ADMIN_ROLE -> MINTER  (bytes32, bytes 0-31)
        line 4: slot 0xe7e1463009544260be4ab74cb561e4cdb5747aa1094212e6141be0ff89380eeb
          P.delegate[ADMIN_ROLE]: 0x0000000000000000000000000000000000000000 -> ann  (address, bytes 0-19)
        4 writes, 4 named changes, 0 unexplained bytes, 0 contested slots, 0 warnings

        """,
    }
  })
}

test "a reader that goes away ends the tool with 141" with scenarios {
  with_tool(() => {
    process = start_command("layout token")
    process.close_output()
    expect process.wait_for_exit(1m) == 141
  })
}
