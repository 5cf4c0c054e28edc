// These tests, and those in scenes/, run the real main on a simulated machine.
import server/scenarios { CommandResult, read_file, run_command, start_command, write_file }
import ./word { Word }

pub const token = `module Token { owner: address, paused: bool, balances: map<address, u256> }`

pub fn with_tool(scene: fn()) {
  scenarios.run(main, autostart: false, files: [("token", token)], scene)
}

pub fn refusal(message: Str) -> CommandResult {
  CommandResult { exit_code: 2, stderr: "slotlens: {message}\n" }
}

pub fn slot_of(layout_file: Str, name: Str) -> Text {
  run_command("locate {layout_file} {name}").stdout.words().list()[4].trim_suffix(",")
}

pub fn decimal_of(slot: Word) -> Text {
  var text = ""
  slot.add_decimal(edit text)
  text
}

test "explain exits with 1 for an unexplained byte, a contested slot or a warning" with scenarios {
  with_tool(() => {
    write_file("keys", "ann = 0xa1\nbob = 0xb0b\n")
    write_file("writes", "# a new owner\r\n0 0xa1 0xb0b\r\n")
    expect run_command("explain token writes --keys keys") == CommandResult {
      stdout: """
        line 2: slot 0
          Token.owner: ann -> bob  (address, bytes 0-19)
        1 write, 1 named change, 0 unexplained bytes, 0 contested slots, 0 warnings

        """,
    }

    expect run_command("explain token -", input: "").exit_code == 0
    expect run_command("explain token -", input: "9 0 1").exit_code == 1
    expect run_command("explain token -", input: "0 0 1\n0 2 3").exit_code == 1
    write_file("both", token + `module Proxy { admin: address }`)
    expect run_command("explain both writes").exit_code == 1
  })
}

test "one marked write among a thousand clean ones decides the exit code" with scenarios {
  with_tool(() => {
    write_file("layout", `module A { x: u256, y: u8, z: u256 } module B at 2 { z: u8 }`)
    clean = "0 0 1\n0 1 0\n".repeat(500)
    expect run_command("explain layout -", input: clean).exit_code == 0
    for marked in ["9 0 1\n", "2 0 1\n", "1 0 1\n1 2 3\n"] {
      expect run_command("explain layout -", input: marked + clean).exit_code == 1
      expect run_command("explain layout -", input: clean + marked).exit_code == 1
    }
  })
}

test "a second file of keys doesn't hide a contest that the first one shows" with scenarios {
  with_tool(() => {
    write_file("layout", `module A { owner: u8, notes: map<bytes32, u8> }`)
    write_file("forged", "0x5df69b20b88d17959b112601a4d8945892956d8c18157eb2034fb6711440da7d")
    write_file("users", "ann = 0xa1")
    result = run_command("explain layout - -k forged -k users", input: "0 1 2")
    expect result.stdout.lines()[1] == "  !! contested: variables of A collide here"
    expect result.exit_code == 1
  })
}

type KeyFile = first | second | third

test "keys count the same, however they're spread over files" (homes: [KeyFile; 3]) with scenarios {
  with_tool(() => {
    var options = "", names = "", changes = ""
    for file in KeyFile.all {
      var listed = "# {file.name}\n"
      for n, home in homes {
        if home == file { listed.add("key{n} = {n}\n") }
      }

      write_file(file.name, listed)
      options.add(" -k {file.name}")
    }

    for n in 0..homes.size {
      names.add(" Token.balances[{n}]")
      changes.add("{slot_of("token", "Token.balances[{n}]")} 0 1\n")
    }

    for command in ["explain token -{options}", "locate token{names}{options}"] {
      printed = run_command(command, input: changes).stdout
      for n in 0..homes.size { expect printed.count("Token.balances[key{n}]: ") == 1 }
    }

    // A mistake is placed within its own file.
    write_file(homes[0].name, "ann = 7\nann = 8\n")
    expect run_command("locate token Token{options}")
      == refusal("{homes[0].name}:2: another key has this name")
  })
}

test "--reach finds an array inside an item that's further in" with scenarios {
  with_tool(() => {
    write_file("grid", `module A { grid: [[u256]] }`)
    write_file("writes", "{slot_of("grid", "A.grid[100][0]")} 0 1")
    expect run_command("explain grid writes").stdout.contains("?? unexplained byte 0")
    expect run_command("explain grid writes --reach 101").stdout.contains("A.grid[100][0]: 0 -> 1")
  })
}

test "by default, the first 100 items and the 100 below each length are searched" with scenarios {
  with_tool(() => {
    write_file("rounds", `module A { r: [map<bool, u8>] }`)
    for (lengths, searched, skipped) in [
      ("", [0, 99], [100, 499]),
      ("0 1000 500", [400, 499], [399, 500]),
      ("0 1000 500", [900, 999], [899, 1000]),
    ] {
      for index in searched.list() + skipped.list() {
        name = "A.r[{index}][true]"
        result = run_command("explain rounds -", input: "{lengths}\n{slot_of("rounds", name)} 0 1")
        expect result.stdout.contains("  {name}: 0 -> 1") == searched.has(index)
        expect result.exit_code == if searched.has(index) { 0 } else { 1 }
      }
    }
  })
}

const example_layout: [u8] = embed "../examples/vault.layout"
const example_keys: [u8] = embed "../examples/vault.keys"
const example_writes: [u8] = embed "../examples/vault.writes"
const example_report: [u8] = embed "../examples/vault.report"

test "the README's example" with scenarios {
  with_tool(() => {
    write_file("layout", example_layout)
    write_file("keys", example_keys)
    write_file("writes", example_writes)
    expect run_command("explain layout writes --keys keys")
      == CommandResult { exit_code: 1, stdout: example_report.utf8_lossy() }
  })
}

test "a comment ends at a CR, and doesn't hide the writes below it" with scenarios {
  with_tool(() => {
    expect run_command("explain token -", input: "# SLOT OLD NEW\r9 0 1\r") == CommandResult {
      exit_code: 1,
      stdout: """
        line 2: slot 9
          ?? unexplained byte 0: 0x00 -> 0x01
        1 write, 0 named changes, 1 unexplained byte, 0 contested slots, 0 warnings

        """,
    }
  })
}

table LineBreak | written: Str {
  lf            | "\n"
  cr_lf         | "\r\n"
  cr            | "\r"
  cr_cr_lf      | "\r\r\n"
}

data LineEnd { has_comment: Bool, line_break: LineBreak, has_blank_after: Bool }

fn LineEnd.breaks(self) -> Int {
  if @has_blank_after { 2 } else { 1 }
}

fn file_of(lines: [Str; 2], ends: [LineEnd; 2]) -> Text {
  var text = ""
  for at, end in ends {
    text.add(lines[at])
    if end.has_comment { text.add(" # a note") }
    text.add(end.line_break.written.repeat(end.breaks()))
  }

  text
}

test "every line of each file is read and counted, however it ends" (ends: [LineEnd; 2])
    with scenarios {
  with_tool(() => {
    write_file("layout", file_of([`module A { x: address }`, `module B { y: address }`], ends))
    write_file("keys", file_of(["ann = 1", "bob = 2"], ends))
    write_file("writes", file_of(["0 1 2", "9 0 0"], ends))
    expect run_command("explain layout writes -k keys").stdout.lines() == [
      "line 1: slot 0",
      "  !! contested: claimed by A and B",
      "  A.x: ann -> bob  (address, bytes 0-19)",
      "  B.y: ann -> bob  (address, bytes 0-19)",
      "line {1 + ends[0].breaks()}: slot 9, no change",
      "2 writes, 2 named changes, 0 unexplained bytes, 1 contested slot, 0 warnings",
    ]

    // They're read in the opposite order, so each new mistake is the first to be found.
    for name in ["writes", "keys", "layout"] {
      good_lines = read_file(name) else panic("it was just written")
      write_file(name, "{good_lines}?")
      result = run_command("explain layout writes -k keys")
      expect result.exit_code == 2
      expect result.stderr.starts_with("slotlens: {name}:{1 + ends.sum(end => end.breaks())}:")
    }
  })
}

test "an address of zero is shown in hex, though other zeros keep their key's name" with scenarios {
  with_tool(() => {
    write_file(
      "layout",
      `module P { owner: address, admin_of: map<bytes32, bytes32>, delegate: map<address, address> }`,
    )
    write_file("keys", "ann = 0xa1\nADMIN_ROLE = 0\nMINTER = 0x77\n")
    changes = """
      0 161 0
      0xf1a46688a0832689651775656917657508c7417648c49fb78d5c5560fbcc16c 119 0
      0x5ef78aecfa30460e0deae6cfbf1dd2a4a41edb676a9bcd6634f27eabba7669ff 0 119
      0xe7e1463009544260be4ab74cb561e4cdb5747aa1094212e6141be0ff89380eeb 0 161
      """
    expect run_command("explain layout - -k keys", input: changes) == CommandResult {
      stdout: """
        line 1: slot 0
          P.owner: ann -> 0x0000000000000000000000000000000000000000  (address, bytes 0-19)
        line 2: slot 0x0f1a46688a0832689651775656917657508c7417648c49fb78d5c5560fbcc16c
          P.admin_of[MINTER]: MINTER -> ADMIN_ROLE  (bytes32, bytes 0-31)
        line 3: slot 0x5ef78aecfa30460e0deae6cfbf1dd2a4a41edb676a9bcd6634f27eabba7669ff
          P.admin_of[ADMIN_ROLE]: ADMIN_ROLE -> MINTER  (bytes32, bytes 0-31)
        line 4: slot 0xe7e1463009544260be4ab74cb561e4cdb5747aa1094212e6141be0ff89380eeb
          P.delegate[ADMIN_ROLE]: 0x0000000000000000000000000000000000000000 -> ann  (address, bytes 0-19)
        4 writes, 4 named changes, 0 unexplained bytes, 0 contested slots, 0 warnings

        """,
    }
  })
}

test "a reader that goes away ends the tool with 141" with scenarios {
  with_tool(() => {
    process = start_command("layout token")
    process.close_output()
    expect process.wait_for_exit(1m) == 141
  })
}
