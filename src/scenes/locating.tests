// The locate command.
import server/scenarios { CommandResult, run_command, write_file }
import ../main { refusal, with_tool }

test "locate prints each name's place, or nothing if one is wrong" with scenarios {
  with_tool(() => {
    write_file("keys", "ann = 0xa1\n")
    found = run_command("locate token Token.paused Token.balances[0xa1] --keys keys").stdout.lines()
    expect found[0] == "Token.paused: bool at slot 0, byte 20"
    expect found[1].starts_with("Token.balances[ann]: u256 at slot 0x")
    expect run_command("locate token Token.paused Token.x") == refusal("Token.x: Token has no .x")

    write_file("keys", "ann = 1\nann = 2\n")
    expect run_command("locate token Token -k keys") == refusal("keys:2: another key has this name")
    expect run_command("locate token Token -k nothing")
      == refusal("nothing: no such file or folder")
  })
}

test "locate takes an array's length by the name that a report gives it" with scenarios {
  with_tool(() => {
    write_file("list", `module A { x: u8, list: [u8] }`)
    expect run_command("explain list -", input: "1 0 1").stdout.lines()[1]
      == "  A.list.length: 0 -> 1  (u32, bytes 0-3)"
    expect run_command("locate list A.list.length")
      == CommandResult { stdout: "A.list.length: u32 at slot 1, bytes 0-3\n" }
  })
}
