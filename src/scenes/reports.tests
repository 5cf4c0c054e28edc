// What explain finds, and how it shows values.
import server/scenarios { CommandResult, run_command, write_file }
import ../main { slot_of, with_tool }

test "by default, the first 100 items and the 100 below each length are searched" with scenarios {
  with_tool(() => {
    write_file("rounds", `module A { r: [map<bool, u8>] }`)
    for (lengths, searched, skipped) in [
      ("", [0, 99], [100, 499]),
      ("0 1000 500", [400, 499], [399, 500]),
      ("0 1000 500", [900, 999], [899, 1000]),
    ] {
      for index in searched.list() + skipped.list() {
        name = "A.r[{index}][true]"
        result = run_command("explain rounds -", input: "{lengths}\n{slot_of("rounds", name)} 0 1")
        expect result.stdout.contains("  {name}: 0 -> 1") == searched.has(index)
        expect result.exit_code == if searched.has(index) { 0 } else { 1 }
      }
    }
  })
}

test "--reach finds an array inside an item that's further in" with scenarios {
  with_tool(() => {
    write_file("grid", `module A { grid: [[u256]] }`)
    write_file("writes", "{slot_of("grid", "A.grid[100][0]")} 0 1")
    expect run_command("explain grid writes").stdout.contains("?? unexplained byte 0")
    expect run_command("explain grid writes --reach 101").stdout.contains("A.grid[100][0]: 0 -> 1")
  })
}

test "an address of zero is shown in hex, though other zeros keep their key's name" with scenarios {
  with_tool(() => {
    write_file(
      "layout",
      `module P { owner: address, admin_of: map<bytes32, bytes32>, delegate: map<address, address> }`,
    )
    write_file("keys", "ann = 0xa1\nADMIN_ROLE = 0\nMINTER = 0x77\n")
    changes = """
      0 161 0
      0xf1a46688a0832689651775656917657508c7417648c49fb78d5c5560fbcc16c 119 0  # P.admin_of[MINTER]
      0x5ef78aecfa30460e0deae6cfbf1dd2a4a41edb676a9bcd6634f27eabba7669ff 0 119  # P.admin_of[ADMIN_ROLE]
      0xe7e1463009544260be4ab74cb561e4cdb5747aa1094212e6141be0ff89380eeb 0 161  # P.delegate[ADMIN_ROLE]
      """
    expect run_command("explain layout - -k keys", input: changes) == CommandResult {
      stdout: """
        line 1: slot 0
          P.owner: ann -> 0x0000000000000000000000000000000000000000  (address, bytes 0-19)
        line 2: slot 0x0f1a46688a0832689651775656917657508c7417648c49fb78d5c5560fbcc16c
          P.admin_of[MINTER]: MINTER -> ADMIN_ROLE  (bytes32, bytes 0-31)
        line 3: slot 0x5ef78aecfa30460e0deae6cfbf1dd2a4a41edb676a9bcd6634f27eabba7669ff
          P.admin_of[ADMIN_ROLE]: ADMIN_ROLE -> MINTER  (bytes32, bytes 0-31)
        line 4: slot 0xe7e1463009544260be4ab74cb561e4cdb5747aa1094212e6141be0ff89380eeb
          P.delegate[ADMIN_ROLE]: 0x0000000000000000000000000000000000000000 -> ann  (address, bytes 0-19)
        4 writes, 4 named changes, 0 unexplained bytes, 0 contested slots, 0 warnings

        """,
    }
  })
}
