// The warnings that go under a change.
import server/scenarios { CommandResult, run_command, write_file }
import ../main { with_tool }

test "a push or a pop may write its item before or after the length" with scenarios {
  with_tool(() => {
    write_file("layout", `module P { h: [u256] }`)
    changes = """
      0xd13850a22d58ca6d91288ba6c2a3951174408059cc17c4ea594087e011cf6c66 0 7  # P.h[0]
      0 0 1
      0 1 2
      0xd13850a22d58ca6d91288ba6c2a3951174408059cc17c4ea594087e011cf6c67 0 8  # P.h[1]
      0xd13850a22d58ca6d91288ba6c2a3951174408059cc17c4ea594087e011cf6c68 0 9  # P.h[2]
      0xd13850a22d58ca6d91288ba6c2a3951174408059cc17c4ea594087e011cf6c69 0 9  # P.h[3]
      0 2 4
      0xd13850a22d58ca6d91288ba6c2a3951174408059cc17c4ea594087e011cf6c69 9 0  # P.h[3]
      0 4 3
      0 3 2
      0xd13850a22d58ca6d91288ba6c2a3951174408059cc17c4ea594087e011cf6c68 9 0  # P.h[2]
      0 2 0
      0xd13850a22d58ca6d91288ba6c2a3951174408059cc17c4ea594087e011cf6c66 7 0  # P.h[0]
      0xd13850a22d58ca6d91288ba6c2a3951174408059cc17c4ea594087e011cf6c67 8 0  # P.h[1]
      """
    expect run_command("explain layout - --fold P.h", input: changes) == CommandResult {
      stdout: """
        folded P.h: 14 changes
        14 writes, 14 named changes, 0 unexplained bytes, 0 contested slots, 0 warnings

        """,
    }
  })
}

test "an item is judged by the two writes to the length around it" with scenarios {
  with_tool(() => {
    write_file("layout", `module P { h: [u256] }`)
    changes = """
      0xd13850a22d58ca6d91288ba6c2a3951174408059cc17c4ea594087e011cf704e 0 1  # P.h[1000]
      0 1000 1
      0xd13850a22d58ca6d91288ba6c2a3951174408059cc17c4ea594087e011cf6fea 5 0  # P.h[900]
      0 1 1
      0xd13850a22d58ca6d91288ba6c2a3951174408059cc17c4ea594087e011cf6fea 0 6  # P.h[900]
      0 1 2
      0xd13850a22d58ca6d91288ba6c2a3951174408059cc17c4ea594087e011cf6c67 0 7  # P.h[1]
      0xd13850a22d58ca6d91288ba6c2a3951174408059cc17c4ea594087e011cf6c68 0 8  # P.h[2]
      """
    expect run_command("explain layout - --fold P.h", input: changes) == CommandResult {
      exit_code: 1,
      stdout: """
        line 1: slot 0xd13850a22d58ca6d91288ba6c2a3951174408059cc17c4ea594087e011cf704e
          P.h[1000]: 0 -> 1  (u256, bytes 0-31)
            !! item 1000 is past the end: the array's length is at most 1000
        line 4: slot 0, no change
        line 5: slot 0xd13850a22d58ca6d91288ba6c2a3951174408059cc17c4ea594087e011cf6fea
          P.h[900]: 0 -> 6  (u256, bytes 0-31)
            !! item 900 is past the end: the array's length is at most 2
        line 8: slot 0xd13850a22d58ca6d91288ba6c2a3951174408059cc17c4ea594087e011cf6c68
          P.h[2]: 0 -> 8  (u256, bytes 0-31)
            !! item 2 is past the end: the array's length is at most 2
        folded P.h: 4 changes
        8 writes, 7 named changes, 0 unexplained bytes, 0 contested slots, 3 warnings

        """,
    }
  })
}

test "a length that underflows is a warning, and doesn't silence an earlier item's" with scenarios {
  with_tool(() => {
    write_file("layout", `module P { h: [u256] }`)
    changes = """
      0 3 4
      0xd13850a22d58ca6d91288ba6c2a3951174408059cc17c4ea594087e011cf6fea 0 1  # P.h[900]
      0 4 0
      0 0 4294967295
      """
    expect run_command("explain layout - --fold P.h", input: changes) == CommandResult {
      exit_code: 1,
      stdout: """
        line 2: slot 0xd13850a22d58ca6d91288ba6c2a3951174408059cc17c4ea594087e011cf6fea
          P.h[900]: 0 -> 1  (u256, bytes 0-31)
            !! item 900 is past the end: the array's length is at most 4
        line 4: slot 0
          P.h.length: 0 -> 4294967295  (u32, bytes 0-3)
            !! the length may have underflowed
        folded P.h: 2 changes
        4 writes, 4 named changes, 0 unexplained bytes, 0 contested slots, 2 warnings

        """,
    }
  })
}

test "a length may have underflowed if it grows by 2^31 or more" with scenarios {
  with_tool(() => {
    write_file("layout", `module P { a: [u8], b: [u8], n: u32, rows: [[u8]] }`)
    changes = """
      0 5 2147483652
      1 5 2147483653
      1 2147483653 2147483654
      2 0 4294967295
      3 1 2
      0x7d751ff61865f7de3d8b8c2316aeea1f2ae83c679ff9e54dbb00726cec883a50 0 4294967294  # P.rows[2].length
      """
    expect run_command("explain layout - --fold P.a --fold P.b --fold P.rows", input: changes)
      == CommandResult {
        exit_code: 1,
        stdout: """
          line 2: slot 1
            P.b.length: 5 -> 2147483653  (u32, bytes 0-3)
              !! the length may have underflowed
          line 4: slot 2
            P.n: 0 -> 4294967295  (u32, bytes 0-3)
          line 6: slot 0x7d751ff61865f7de3d8b8c2316aeea1f2ae83c679ff9e54dbb00726cec883a50
            P.rows[2].length: 0 -> 4294967294  (u32, bytes 0-3)
              !! item 2 is past the end: the array's length is at most 2
              !! the length may have underflowed
          folded P.a: 1 change
          folded P.b: 1 change
          folded P.rows: 1 change
          6 writes, 6 named changes, 0 unexplained bytes, 0 contested slots, 3 warnings

          """,
      }
  })
}

test "a bool that changes to anything but 0 or 1 is a warning" with scenarios {
  with_tool(() => {
    write_file("layout", `module P { paused: bool, fee: u8, flags: [bool; 3] }`)
    changes = """
      0 0 1
      0 1 2
      0 2 1282
      0 1282 1535
      0 1535 1280
      1 0 196864
      """
    expect run_command("explain layout - --fold P.paused --fold P.flags", input: changes)
      == CommandResult {
        exit_code: 1,
        stdout: """
          line 2: slot 0
            P.paused: true -> invalid(0x02)  (bool, byte 0)
              !! a bool can only be 0 or 1
          line 3: slot 0
            P.fee: 0 -> 5  (u8, byte 1)
          line 4: slot 0
            P.paused: invalid(0x02) -> invalid(0xff)  (bool, byte 0)
              !! a bool can only be 0 or 1
          line 6: slot 1
            P.flags[2]: false -> invalid(0x03)  (bool, byte 2)
              !! a bool can only be 0 or 1
          folded P.paused: 2 changes
          folded P.flags: 1 change
          6 writes, 7 named changes, 0 unexplained bytes, 0 contested slots, 3 warnings

          """,
      }
  })
}

test "a contested slot shows its impossible bool, and its unchanged zero addresses in hex"
    with scenarios {
  with_tool(() => {
    write_file(
      "layout",
      `
        module Old { owner: address, paused: bool }
        module New { admin: address, fee: u8 }
        `,
    )
    write_file("keys", "ann = 0xa1\nADMIN_ROLE = 0\nMINTER = 0x77\n")
    changes = """
      0 0 0x1e0000000000000000000000000000000000000000
      """
    expect run_command("explain layout - -k keys --fold Old.paused --fold New.fee", input: changes)
      == CommandResult {
        exit_code: 1,
        stdout: """
          line 1: slot 0
            !! contested: claimed by Old and New
            Old.owner: unchanged at 0x0000000000000000000000000000000000000000  (address, bytes 0-19)
            Old.paused: false -> invalid(0x1e)  (bool, byte 20)
              !! a bool can only be 0 or 1
            New.admin: unchanged at 0x0000000000000000000000000000000000000000  (address, bytes 0-19)
            New.fee: 0 -> 30  (u8, byte 20)
          1 write, 2 named changes, 0 unexplained bytes, 1 contested slot, 1 warning

          """,
      }
  })
}
