// What explain finds, and how it shows values.
import server/scenarios { CommandResult, run_command, write_file }
import ../main { located_slot, with_tool }

test "by default, the first 100 items and the 100 below each length are searched" with scenarios {
  with_tool(() => {
    write_file("rounds", `module A { r: [map<bool, u8>] }`)
    for (lengths, searched, skipped) in [
      ("", [0, 99], [100, 499]),
      ("0 1000 500", [400, 499], [399, 500]),
      ("0 1000 500", [900, 999], [899, 1000]),
    ] {
      for index in searched.list() + skipped.list() {
        name = "A.r[{index}][true]"
        result =
          run_command("explain rounds -", input: "{lengths}\n{located_slot("rounds", name)} 0 1")
        expect result.stdout.contains("  {name}: 0 -> 1") == searched.has(index)
        expect result.exit_code == if searched.has(index) { 0 } else { 1 }
      }
    }
  })
}

test "--reach finds an array inside an item that's further in" with scenarios {
  with_tool(() => {
    write_file("grid", `module A { grid: [[u256]] }`)
    write_file("writes", "{located_slot("grid", "A.grid[100][0]")} 0 1")
    expect run_command("explain grid writes").stdout.contains("?? unexplained byte 0")
    expect run_command("explain grid writes --reach 101").stdout.contains("A.grid[100][0]: 0 -> 1")
  })
}

test "an address of zero is shown in hex, though other zeros keep their key's name" with scenarios {
  with_tool(() => {
    write_file(
      "layout",
      `module P { owner: address, admin_of: map<bytes32, bytes32>, delegate: map<address, address> }`,
    )
    write_file("keys", "ann = 0xa1\nADMIN_ROLE = 0\nMINTER = 0x77\n")
    changes = """
      0 161 0
      0xf1a46688a0832689651775656917657508c7417648c49fb78d5c5560fbcc16c 119 0  # P.admin_of[MINTER]
      0x5ef78aecfa30460e0deae6cfbf1dd2a4a41edb676a9bcd6634f27eabba7669ff 0 119  # P.admin_of[ADMIN_ROLE]
      0xe7e1463009544260be4ab74cb561e4cdb5747aa1094212e6141be0ff89380eeb 0 161  # P.delegate[ADMIN_ROLE]
      """
    expect run_command("explain layout - -k keys", input: changes) == CommandResult {
      stdout: """
        line 1: slot 0
          P.owner: ann -> 0x0000000000000000000000000000000000000000  (address, bytes 0-19)
        line 2: slot 0x0f1a46688a0832689651775656917657508c7417648c49fb78d5c5560fbcc16c
          P.admin_of[MINTER]: MINTER -> ADMIN_ROLE  (bytes32, bytes 0-31)
        line 3: slot 0x5ef78aecfa30460e0deae6cfbf1dd2a4a41edb676a9bcd6634f27eabba7669ff
          P.admin_of[ADMIN_ROLE]: ADMIN_ROLE -> MINTER  (bytes32, bytes 0-31)
        line 4: slot 0xe7e1463009544260be4ab74cb561e4cdb5747aa1094212e6141be0ff89380eeb
          P.delegate[ADMIN_ROLE]: 0x0000000000000000000000000000000000000000 -> ann  (address, bytes 0-19)
        4 writes, 4 named changes, 0 unexplained bytes, 0 contested slots, 0 warnings

        """,
    }
  })
}

test "a module that wraps around contests slot 0, even if nothing changes there" with scenarios {
  with_tool(() => {
    write_file(
      "layout",
      `
        module Edge at 0xffffffffffffffffffffffffffffffffffffffffffffffffffffffffffffffff {
          delta: i16, tag: bytes2, count: u256
        }
        module Book { votes: map<u8, u8>, notes: map<u8, u8> }
        `,
    )
    write_file(
      "writes",
      """
        0xffffffffffffffffffffffffffffffffffffffffffffffffffffffffffffffff 0xbeef0001 0x700aabbbeef8000  # Edge.delta, and .tag
        0 0x4 0x5
        1 0x0 0x9
        0 0x5 0x5
        """,
    )
    expect run_command("explain layout writes") == CommandResult {
      exit_code: 1,
      stdout: """
        line 1: slot 0xffffffffffffffffffffffffffffffffffffffffffffffffffffffffffffffff
          Edge.delta: 1 -> -32768  (i16, bytes 0-1)
          ?? unexplained bytes 4-5: 0x0000 -> 0xaabb
          ?? unexplained byte 7: 0x00 -> 0x07
        line 2: slot 0
          !! contested: claimed by Edge and Book
          Edge.count: 4 -> 5  (u256, bytes 0-31)
          Book.votes: a map, which reserves this slot
        line 3: slot 1
          ?? unexplained byte 0: 0x00 -> 0x09
        line 4: slot 0, no change
          !! contested: claimed by Edge and Book
          Edge.count: unchanged at 5  (u256, bytes 0-31)
          Book.votes: a map, which reserves this slot
        4 writes, 2 named changes, 4 unexplained bytes, 1 contested slot, 0 warnings

        """,
    }
  })
}

test "an inner array is found within reach, at a known index or in a written item" with scenarios {
  with_tool(() => {
    write_file("layout", `module Grid { rows: [[u256]] }`)
    write_file("keys", "30\n")
    write_file(
      "writes",
      """
        0 0x31 0x32
        0xf2d3ddd82c5542cf6917847e6460f2406ab266633f2374a826e8d55c66ee8481 0x0 0x1  # Grid.rows[1][0]
        0xc542fa5fe583e47e30afb2caed422c9a735a8c5828059379cfed20e57234fd65 0x0 0x1  # Grid.rows[2][0]
        0xf0009310a8acecac2fe0d6ea8422a7475a32707628adda0843d75b472c0c3607 0x0 0x1  # Grid.rows[46][0]
        0xb89595d03f3ecf43fd1f7ad54b6041d41550e80c7bb56fea78835afc9ab16c34 0x0 0x1  # Grid.rows[47][0]
        0xe668377613cdcb4151720b6023d46f94a17ecd29809deaec79e8ae51ab5b9003 0x0 0x1  # Grid.rows[30][0]
        0xd13850a22d58ca6d91288ba6c2a3951174408059cc17c4ea594087e011cf6cac 0x2 0x3  # Grid.rows[70].length
        0x11d77f1d0be225d826c02c633089ed4b03f8efda8cc2bb8db77b6c7176133733 0x0 0x1  # Grid.rows[70][3]
        """,
    )
    expect run_command("explain layout writes -k keys --reach 2") == CommandResult {
      exit_code: 1,
      stdout: """
        line 1: slot 0
          Grid.rows.length: 49 -> 50  (u32, bytes 0-3)
        line 2: slot 0xf2d3ddd82c5542cf6917847e6460f2406ab266633f2374a826e8d55c66ee8481
          Grid.rows[1][0]: 0 -> 1  (u256, bytes 0-31)
        line 3: slot 0xc542fa5fe583e47e30afb2caed422c9a735a8c5828059379cfed20e57234fd65
          ?? unexplained byte 0: 0x00 -> 0x01
        line 4: slot 0xf0009310a8acecac2fe0d6ea8422a7475a32707628adda0843d75b472c0c3607
          ?? unexplained byte 0: 0x00 -> 0x01
        line 5: slot 0xb89595d03f3ecf43fd1f7ad54b6041d41550e80c7bb56fea78835afc9ab16c34
          Grid.rows[47][0]: 0 -> 1  (u256, bytes 0-31)
        line 6: slot 0xe668377613cdcb4151720b6023d46f94a17ecd29809deaec79e8ae51ab5b9003
          Grid.rows[30][0]: 0 -> 1  (u256, bytes 0-31)
        line 7: slot 0xd13850a22d58ca6d91288ba6c2a3951174408059cc17c4ea594087e011cf6cac
          Grid.rows[70].length: 2 -> 3  (u32, bytes 0-3)
            !! item 70 is past the end: the array's length is at most 50
        line 8: slot 0x11d77f1d0be225d826c02c633089ed4b03f8efda8cc2bb8db77b6c7176133733
          Grid.rows[70][3]: 0 -> 1  (u256, bytes 0-31)
            !! item 70 is past the end: the array's length is at most 50
            !! item 3 is past the end: the array's length is at most 3
        8 writes, 6 named changes, 2 unexplained bytes, 0 contested slots, 3 warnings

        """,
    }
  })
}
