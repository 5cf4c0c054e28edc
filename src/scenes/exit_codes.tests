// The exit codes of a run whose input is accepted. test/run.sh has the one for a full disk.
import server/scenarios { CommandResult, run_command, start_command, write_file }
import ../main { token, with_tool }

test "explain exits with 1 for an unexplained byte, a contested slot or a warning" with scenarios {
  with_tool(() => {
    write_file("keys", "ann = 0xa1\nbob = 0xb0b\n")
    write_file("writes", "# a new owner\r\n0 0xa1 0xb0b\r\n")
    expect run_command("explain token writes --keys keys") == CommandResult {
      stdout: """
        line 2: slot 0
          Token.owner: ann -> bob  (address, bytes 0-19)
        1 write, 1 named change, 0 unexplained bytes, 0 contested slots, 0 warnings

        """,
    }

    expect run_command("explain token -", input: "").exit_code == 0
    expect run_command("explain token -", input: "9 0 1").exit_code == 1
    expect run_command("explain token -", input: "0 0 1\n0 2 3").exit_code == 1
    write_file("both", token + `module Proxy { admin: address }`)
    expect run_command("explain both writes").exit_code == 1
  })
}

test "one marked write among a thousand clean ones decides the exit code" with scenarios {
  with_tool(() => {
    write_file("layout", `module A { x: u256, y: u8, z: u256 } module B at 2 { z: u8 }`)
    clean = "0 0 1\n0 1 0\n".repeat(500)
    expect run_command("explain layout -", input: clean).exit_code == 0
    for marked in ["9 0 1\n", "2 0 1\n", "1 0 1\n1 2 3\n"] {
      expect run_command("explain layout -", input: marked + clean).exit_code == 1
      expect run_command("explain layout -", input: clean + marked).exit_code == 1
    }
  })
}

test "a reader that goes away ends the tool with 141" with scenarios {
  with_tool(() => {
    process = start_command("layout token")
    process.close_output()
    expect process.wait_for_exit(1m) == 141
  })
}
