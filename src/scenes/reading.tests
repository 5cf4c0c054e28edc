// How the files are split into lines, and how several files of keys add up.
import server/scenarios { CommandResult, read_file, run_command, write_file }
import ../main { located_slot, refusal, with_tool }

test "a comment ends at a CR, and doesn't hide the writes below it" with scenarios {
  with_tool(() => {
    expect run_command("explain token -", input: "# SLOT OLD NEW\r9 0 1\r") == CommandResult {
      exit_code: 1,
      stdout: """
        line 2: slot 9
          ?? unexplained byte 0: 0x00 -> 0x01
        1 write, 0 named changes, 1 unexplained byte, 0 contested slots, 0 warnings

        """,
    }
  })
}

test "a file may mix its line endings, and its last line needs none" with scenarios {
  with_tool(() => {
    write_file("layout", "# a token\rmodule P \{ supply: u256 }\r")
    changes = "# tx 1\r0 0 1000\r\n\r\n0 1000 10"
    expect run_command("explain layout -", input: changes) == CommandResult {
      stdout: """
        line 2: slot 0
          P.supply: 0 -> 1000  (u256, bytes 0-31)
        line 4: slot 0
          P.supply: 1000 -> 10  (u256, bytes 0-31)
        2 writes, 2 named changes, 0 unexplained bytes, 0 contested slots, 0 warnings

        """,
    }
  })
}

table LineBreak | written: Str {
  lf            | "\n"
  cr_lf         | "\r\n"
  cr            | "\r"
  cr_cr_lf      | "\r\r\n"
}

data LineEnd { has_comment: Bool, line_break: LineBreak, has_blank_after: Bool }

fn LineEnd.breaks(self) -> Int {
  if @has_blank_after { 2 } else { 1 }
}

fn file_of(lines: [Str; 2], ends: [LineEnd; 2]) -> Text {
  var text = ""
  for at, end in ends {
    text.add(lines[at])
    if end.has_comment { text.add(" # a note") }
    text.add(end.line_break.written.repeat(end.breaks()))
  }

  text
}

test "every line of each file is read and counted, however it ends" (ends: [LineEnd; 2])
    with scenarios {
  with_tool(() => {
    write_file("layout", file_of([`module A { x: address }`, `module B { y: address }`], ends))
    write_file("keys", file_of(["ann = 1", "bob = 2"], ends))
    write_file("writes", file_of(["0 1 2", "9 0 0"], ends))
    expect run_command("explain layout writes -k keys").stdout.lines() == [
      "line 1: slot 0",
      "  !! contested: claimed by A and B",
      "  A.x: ann -> bob  (address, bytes 0-19)",
      "  B.y: ann -> bob  (address, bytes 0-19)",
      "line {1 + ends[0].breaks()}: slot 9, no change",
      "2 writes, 2 named changes, 0 unexplained bytes, 1 contested slot, 0 warnings",
    ]

    // They're read in the opposite order, so each new mistake is the first to be found.
    for name in ["writes", "keys", "layout"] {
      good_lines = read_file(name) else panic("it was just written")
      write_file(name, "{good_lines}?")
      result = run_command("explain layout writes -k keys")
      expect result.exit_code == 2
      expect result.stderr.starts_with("slotlens: {name}:{1 + ends.sum(end => end.breaks())}:")
    }
  })
}

test "a second file of keys doesn't hide a contest that the first one shows" with scenarios {
  with_tool(() => {
    write_file("layout", `module A { owner: u8, notes: map<bytes32, u8> }`)

    // This key puts its entry of A.notes at slot 0, on A.owner.
    write_file("forged", "0x5df69b20b88d17959b112601a4d8945892956d8c18157eb2034fb6711440da7d")
    write_file("users", "ann = 0xa1")
    result = run_command("explain layout - -k forged -k users", input: "0 1 2")
    expect result.stdout.lines()[1] == "  !! contested: variables of A collide here"
    expect result.exit_code == 1
  })
}

type KeyFile = first | second | third

test "keys count the same, however they're spread over files" (homes: [KeyFile; 3]) with scenarios {
  with_tool(() => {
    var options = "", names = "", changes = ""
    for file in KeyFile.all {
      var listed = "# {file.name}\n"
      for n, home in homes {
        if home == file { listed.add("key{n} = {n}\n") }
      }

      write_file(file.name, listed)
      options.add(" -k {file.name}")
    }

    for n in 0..homes.size {
      names.add(" Token.balances[{n}]")
      changes.add("{located_slot("token", "Token.balances[{n}]")} 0 1\n")
    }

    for command in ["explain token -{options}", "locate token{names}{options}"] {
      printed = run_command(command, input: changes).stdout
      for n in 0..homes.size { expect printed.count("Token.balances[key{n}]: ") == 1 }
    }

    // A mistake is placed within its own file.
    write_file(homes[0].name, "ann = 7\nann = 8\n")
    expect run_command("locate token Token{options}")
      == refusal("{homes[0].name}:2: another key has this name")
  })
}
