// These tests run the real main on a simulated machine.
import server/scenarios { CommandResult, run_command, start_command, write_file }

const token = `module Token { owner: address, paused: bool, balances: map<address, u256> }`

fn with_tool(scene: fn()) {
  scenarios.run(main, autostart: false, files: [("token", token)], scene)
}

fn refusal(message: Str) -> CommandResult {
  CommandResult { exit_code: 2, stderr: "slotlens: {message}\n" }
}

test "layout lists the variables, and exits with 1 if modules share a slot" with scenarios {
  with_tool(() => {
    expect run_command("layout token") == CommandResult {
      stdout: """
        module Token
          owner: address at slot 0, bytes 0-19
          paused: bool at slot 0, byte 20
          balances: map<address, u256> at slot 1

        """,
    }

    write_file("both", token + `module Proxy { admin: address }`)
    expect run_command("layout both").exit_code == 1
  })
}

test "a missing or malformed layout is refused" with scenarios {
  with_tool(() => {
    write_file("bad", "module A \{\n  x u8\n}")
    expect run_command("layout bad") == refusal("bad:2:5: expected `:`")
    expect run_command("layout nothing") == refusal("nothing: no such file or folder")
  })
}

test "a reader that goes away ends the tool with 141" with scenarios {
  with_tool(() => {
    process = start_command("layout token")
    process.close_output()
    expect process.wait_for_exit(1m) == 141
  })
}
