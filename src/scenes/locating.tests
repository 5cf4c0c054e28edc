// The locate command.
import server/scenarios { CommandResult, run_command, write_file }
import ../main { refusal, with_tool }

test "locate prints each name's place, or nothing if one is wrong" with scenarios {
  with_tool(() => {
    write_file("keys", "ann = 0xa1\n")
    found = run_command("locate token Token.paused Token.balances[0xa1] --keys keys").stdout.lines()
    expect found[0] == "Token.paused: bool at slot 0, byte 20"
    expect found[1].starts_with("Token.balances[ann]: u256 at slot 0x")
    expect run_command("locate token Token.paused Token.x") == refusal("Token.x: Token has no .x")

    write_file("keys", "ann = 1\nann = 2\n")
    expect run_command("locate token Token -k keys") == refusal("keys:2: another key has this name")
    expect run_command("locate token Token -k nothing")
      == refusal("nothing: no such file or folder")
  })
}

test "locate takes an array's length by the name that a report gives it" with scenarios {
  with_tool(() => {
    write_file("list", `module A { x: u8, list: [u8] }`)
    expect run_command("explain list -", input: "1 0 1").stdout.lines()[1]
      == "  A.list.length: 0 -> 1  (u32, bytes 0-3)"
    expect run_command("locate list A.list.length")
      == CommandResult { stdout: "A.list.length: u32 at slot 1, bytes 0-3\n" }
  })
}

test "locate gives the slots or bytes of each kind of name" with scenarios {
  with_tool(() => {
    write_file(
      "layout",
      `
        struct Tick { net: i128, is_set: bool, fees: [u80] }
        module Pool {
          owner: address, fee: i16, caps: [u128; 5], ticks: map<i24, Tick>, paid: map<address, u64>
        }
        `,
    )
    write_file("keys", "ann = 0xa1\nlow = -60\n")
    declared = "Pool.fee Pool.caps Pool.caps[3]"
    ticks = "Pool.ticks[-60].is_set Pool.ticks[low].fees.length Pool.ticks[-60].fees[5]"
    expect run_command("locate layout {declared} {ticks} Pool.paid[0xa1] -k keys")
      == CommandResult {
        stdout: """
          Pool.fee: i16 at slot 0, bytes 20-21
          Pool.caps: [u128; 5] at slots 1-3
          Pool.caps[3]: u128 at slot 2, bytes 16-31
          Pool.ticks[-60].is_set: bool at slot 0xca861e28ead59a4aca71a5e980ca1c61e8303bc8932fa7e2443a4f5f93bbb9f5, byte 16
          Pool.ticks[-60].fees.length: u32 at slot 0xca861e28ead59a4aca71a5e980ca1c61e8303bc8932fa7e2443a4f5f93bbb9f6, bytes 0-3
          Pool.ticks[-60].fees[5]: u80 at slot 0x7a0ea1069fc290bb30cd772599d7c9d5530fa86758f3df8e215c9d630b96a8c3, bytes 20-29
          Pool.paid[ann]: u64 at slot 0x2acffea8eff9e0b90b6259bca23f1bc12ca84cec11f59815f26545277c4d4191, bytes 0-7

          """,
      }

    expect run_command("locate layout Pool.fee Pool.caps[5]")
      == refusal("Pool.caps[5]: [u128; 5] has no [5]")
  })
}
