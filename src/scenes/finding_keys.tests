// The keys command, and explain --find-keys.
import server/scenarios { CommandResult, run_command, write_file }
import ../main { with_tool }

const pool = `
  struct Loan { borrower: address, amount: u256 }
  struct Stake { amount: u256, debt: u256 }
  module Pool {
    balances: map<address, u256>
    allowed: map<address, map<address, u256>>
    loans: map<u256, Loan>
    stakes: map<address, Stake>
  }
  `

const pool_writes = """
  # tx 1
  0x3a3cc6e09ad49b4116a2897e986b7d447109d714ecdd489e1ae141d9eb4b5b1 0 5  # Pool.allowed[0xb0][0xd1ce…]
  0x546c0815e385277d06d5a33258872dc95100074f930a847f8edebe88520bb922 0 40  # Pool.allowed[0xc0ffee…][0xb0]
  0x526948be5b0f8c38c19603d6154ce3290a98fae2dbc67e40a08192e31fbdf48c 0 900  # Pool.loans[7].amount
  0x7cb9d56ca0fbdbb741c389748dedda63302b275df597cea61d2ccd1b9e3b6c57 100 60  # Pool.balances[0xc0ffee…]
  0x428bc41b7044dc6faf54a71c7bb3075b1543b53379bd48105c400261c610646f 0 3  # Pool.stakes[0xc0ffee…].debt
  0x7cb9d56ca0fbdbb741c389748dedda63302b275df597cea61d2ccd1b9e3b6c57 60 20  # Pool.balances[0xc0ffee…]
  """

test "a key that's found in one map opens others in later rounds" with scenarios {
  with_tool(() => {
    write_file("layout", pool)
    write_file("writes", pool_writes)
    expect run_command("keys layout writes") == CommandResult {
      stdout: """
        7  # line 4: Pool.loans[7]
        0xc0ffee00000000000000000000000000000000c1  # line 5: Pool.balances[0xc0ffee00000000000000000000000000000000c1]
        0x00000000000000000000000000000000000000b0  # line 3: Pool.allowed[0xc0ffee00000000000000000000000000000000c1][0x00000000000000000000000000000000000000b0]
        0xd1ce0000000000000000000000000000000000d1  # line 2: Pool.allowed[0x00000000000000000000000000000000000000b0][0xd1ce0000000000000000000000000000000000d1]

        """,
    }
  })
}

test "a found key is tried as an index" with scenarios {
  with_tool(() => {
    write_file(
      "layout",
      `
        struct Round { total: u256, paid: map<address, u256> }
        module Farm { closed: map<u32, bool>, rounds: [Round], stakes: map<u256, map<address, u256>> }
        `,
    )
    write_file(
      "writes",
      """
        0xdcf9192eadb6c1a8898893a6ec5e7790cb4b5a0d8ecc3f80b7eb1d13d8124d02 0 9  # Farm.rounds[500].paid[0xa11ce…]
        0xb51ed156769f7b7d75f8374129824e5dc81adfc6f09a3361dbdf6ffee4c0d582 0 9  # Farm.rounds[501].paid[0xc0ffee…]
        0xe97ca8e96db55996c6d5a5c0aaf2e9892620e0ece84a5039c27379dd5078b1ad 0 1  # Farm.closed[500]
        0xee1232e825764c3b2a90a1c3630639f7b828d17e501affb953ec1f68a94680f 0 4  # Farm.stakes[3][0xd1ce…]
        0xc3d8d187d65ca23fee41c46c1f1aa385b8311f91ff26486cf934561e507875fd 0 4  # Farm.stakes[4][0xb0]
        """,
    )
    write_file("keys", "pool = 3\n")
    expect run_command("keys layout writes -k keys --reach 2") == CommandResult {
      exit_code: 1,
      stdout: """
        500  # line 3: Farm.closed[500]
        0xd1ce0000000000000000000000000000000000d1  # line 4: Farm.stakes[3][0xd1ce0000000000000000000000000000000000d1]
        0xa11ce000000000000000000000000000000000a1  # line 1: Farm.rounds[500].paid[0xa11ce000000000000000000000000000000000a1]
        # ?? line 2: no key fits
        # ?? line 5: no key fits

        """,
    }
  })
}

test "a chain of keys is followed past a map of arrays that's never written" with scenarios {
  with_tool(() => {
    write_file(
      "layout",
      `
        struct Order { amount: u256, memo: [u8] }
        module P {
          balances: map<address, u256>
          allowed: map<address, map<address, u256>>
          loans: map<address, map<u32, u256>>
          orders: map<address, [Order]>
        }
        `,
    )
    changes = """
      0x8dd4bac6eb7cd6a62c297a73a097874a294792d9e762cb4bbc3ab4e69027572f 0 1  # P.orders[0xa11ce…][500].memo[0]
      0x916cf2cd4b217542ab8aded35503b0acdac4db33ac65bdc9a3f16e0b6d734946 0 1  # P.orders[0xa11ce…][501].memo[0]
      0xe4490dffe5ebd338cfc92b521acb3e54eacb3599331116b73abcf8793de9744c 0 1  # P.orders[0xc0ffee…][99].memo[0]
      0x5281ace8c9738b5b34645f1b23af7664e1c7f80e8304fd68adb8885bfda3c844 0 9  # P.loans[0xc0ffee…][500]
      0xcdb81f1e5f7f77d24b30c029c89e4bd378a33aa6665303f3ba75695acc9dacb3 0 5  # P.allowed[0xb0b0…][0xc0ffee…]
      0x79488d8ec9c76529f6b91a46272161ba32dcaa08a482bfd853b08d550880ef09 0 5  # P.allowed[0xa11ce…][0xb0b0…]
      0x808d132850b0194bc81f35c217693819cf100287abae6caaa4aa1cf92bf5be0f 0 5  # P.balances[0xa11ce…]
      """
    expect run_command("keys layout -", input: changes) == CommandResult {
      exit_code: 1,
      stdout: """
        0xa11ce000000000000000000000000000000000a1  # line 7: P.balances[0xa11ce000000000000000000000000000000000a1]
        0xb0b00000000000000000000000000000000000b0  # line 6: P.allowed[0xa11ce000000000000000000000000000000000a1][0xb0b00000000000000000000000000000000000b0]
        0xc0ffee00000000000000000000000000000000c1  # line 5: P.allowed[0xb0b00000000000000000000000000000000000b0][0xc0ffee00000000000000000000000000000000c1]
        500  # line 4: P.loans[0xc0ffee00000000000000000000000000000000c1][500]
        # ?? line 2: no key fits

        """,
    }
  })
}

test "at reach 0, a chain is followed through an item that was written" with scenarios {
  with_tool(() => {
    write_file(
      "layout",
      `
        struct Round { total: u256, paid: map<address, map<address, u8>> }
        module Farm { seen: map<address, bool>, rounds: [Round] }
        `,
    )
    write_file(
      "writes",
      """
        0x2db877a5117b8efeb83833af011540310d5db1679178f58f29e0596659717b77 0x0 0x1  # Farm.rounds[900].paid[0xb0b0…][0xc0ffee…]
        0xc14497db23a2f604e555dd43692b6b65ef763bddb28f9e91e898b96434f55b5c 0x0 0x1  # Farm.rounds[700].paid[0xa11ce…][0xb0b0…]
        0xe8de43a0e314d23316485b8e41adda003c7c454a7ed0614fd58b0cc3adf77f07 0x0 0x1  # Farm.rounds[900].paid[0xa11ce…][0xb0b0…]
        0xb862f3277f7d1cc3309868eedb59f135fe0f69bff26bd4af5cb003b563b9127e 0x0 0x2  # Farm.rounds[900].total
        0x808d132850b0194bc81f35c217693819cf100287abae6caaa4aa1cf92bf5be0f 0x0 0x1  # Farm.seen[0xa11ce…]
        """,
    )
    expect run_command("keys layout writes --reach 0") == CommandResult {
      exit_code: 1,
      stdout: """
        0xa11ce000000000000000000000000000000000a1  # line 5: Farm.seen[0xa11ce000000000000000000000000000000000a1]
        0xb0b00000000000000000000000000000000000b0  # line 3: Farm.rounds[900].paid[0xa11ce000000000000000000000000000000000a1][0xb0b00000000000000000000000000000000000b0]
        0xc0ffee00000000000000000000000000000000c1  # line 1: Farm.rounds[900].paid[0xb0b00000000000000000000000000000000000b0][0xc0ffee00000000000000000000000000000000c1]
        # ?? line 2: no key fits

        """,
    }
  })
}

test "keys says how many keys fit each slot that's left" with scenarios {
  with_tool(() => {
    write_file("layout", pool)
    write_file(
      "writes",
      """
        0xe5828c7e08658e0f16a657fdc0ae8ba351f178d083eeb076f60c30d2fabd8ec6 0 1  # Pool.stakes[0xa11ce…].amount
        0x428bc41b7044dc6faf54a71c7bb3075b1543b53379bd48105c400261c610646f 0 2  # Pool.stakes[0xc0ffee…].debt
        0xe5828c7e08658e0f16a657fdc0ae8ba351f178d083eeb076f60c30d2fabd8ec7 0 3  # Pool.stakes[0xa11ce…].debt
        0x9408c282968ee04c116e65a9ff60f398a5fdac64039abad6b521e8445696313 0 4  # Pool.balances[0xd1ce…]
        0x9408c282968ee04c116e65a9ff60f398a5fdac64039abad6b521e8445696412 0 5  # 255 above that, so too near for either to give a key
        0x345a5fcfbd19085e54ff86eaf2a2a0ec87e27cf3b0cff80ad86330ffb5a075e9 6 6  # Pool.balances[bob]
        0x345a5fcfbd19085e54ff86eaf2a2a0ec87e27cf3b0cff80ad86330ffb5a074e9 0 7  # 256 below that, so just far enough to pass for another address
        0x63 0 1
        0x428bc41b7044dc6faf54a71c7bb3075b1543b53379bd48105c400261c610646f 2 8  # Pool.stakes[0xc0ffee…].debt
        """,
    )
    write_file("keys", "bob = 0xb0\n")
    expect run_command("keys layout writes -k keys") == CommandResult {
      exit_code: 1,
      stdout: """
        0xa11ce000000000000000000000000000000000a1  # line 1: Pool.stakes[0xa11ce000000000000000000000000000000000a1]
        0x00000300000000000000000031a627b8bf7c8c8b  # line 7: Pool.balances[0x00000300000000000000000031a627b8bf7c8c8b]
        # ?? line 2: 2 keys fit
        # ?? line 4: no key fits
        # ?? line 5: no key fits
        # ?? line 8: no key fits

        """,
    }
  })
}

test "keys only finds those that fit their types, in entries of up to 256 slots" with scenarios {
  with_tool(() => {
    write_file(
      "layout",
      `
        module M {
          wide: map<u256, u8>
          ticks: map<i24, u8>
          calls: map<bytes4, bool>
          roles: map<bytes32, bool>
          fits: map<u8, [u256; 256]>
          big: map<u8, [u256; 257]>
        }
        `,
    )
    write_file(
      "writes",
      """
        0xbf9646768f4438bc11700921a0c12f7e9f85a42841685c18c361403881496237 0 1  # M.wide[2^63 - 1]
        0xc3da5d318b4ab7fc5fa9163679728cffe1f73a1a641777b0390564c9e3b5fecf 0 1  # M.wide[2^63]
        0x33403937971e93f0b230afec70cf747ef2b2f144ac19c98a55cf5ce8035a40ed 0 1  # M.ticks[-887272]
        0x57440e8ce1fecae282b971a52e6060dc631750ce3ca3e9753c3b0d4416a3329a 0 1  # where M.ticks[2^23] would be, if that were an i24
        0x7e9bec07720481e4d80f1f06add7776ec25aabbc0ee59dea0aac8f299dd6d5e 0 1  # M.calls[0x095ea7b3]
        0x68fdf9292b5e56332842a74ef390cc4f5dc96933b7ae236e7fa8f953bc98b7b5 0 1  # M.roles[0x9f2df0fe…], whose key is a hash
        0xdccbefef72b455bb2ca97d83cb5bdc738d0a5437ed30446f4f7ab9b0003fca14 0 1  # M.fits[200][255]
        0x934ad40098699d1ae1c37b4e4ab239c24487ce41a798569dfc8012a7ef61f8d1 0 1  # M.big[201][0]
        """,
    )
    expect run_command("keys layout writes") == CommandResult {
      exit_code: 1,
      stdout: """
        9223372036854775807  # line 1: M.wide[9223372036854775807]
        -887272  # line 3: M.ticks[-887272]
        0x095ea7b3  # line 5: M.calls[0x095ea7b3]
        200  # line 7: M.fits[200]
        # ?? line 2: no key fits
        # ?? line 4: no key fits
        # ?? line 6: no key fits
        # ?? line 8: no key fits

        """,
    }
  })
}

const twins =
  `module Old { balances: map<address, u256> } module New { credit: map<address, u128> }`

// The slot is both Old.balances[0xa11ce…] and New.credit[0xa11ce…].
pub const twins_write = "0x808d132850b0194bc81f35c217693819cf100287abae6caaa4aa1cf92bf5be0f 10 25\n"

test "a key that fits through two maps is found, and named by the first" with scenarios {
  with_tool(() => {
    write_file("layout", twins)
    write_file("writes", twins_write)
    expect run_command("keys layout writes") == CommandResult {
      stdout: """
        0xa11ce000000000000000000000000000000000a1  # line 1: Old.balances[0xa11ce000000000000000000000000000000000a1]

        """,
    }
  })
}

test "explain --find-keys reports with listed and found keys, from standard input" with scenarios {
  with_tool(() => {
    write_file("layout", pool)
    write_file("keys", "cy = 0xc0ffee00000000000000000000000000000000c1\n")
    expect run_command("explain layout - -k keys --find-keys", input: pool_writes)
      == CommandResult {
        stdout: """
          line 2: slot 0x03a3cc6e09ad49b4116a2897e986b7d447109d714ecdd489e1ae141d9eb4b5b1
            Pool.allowed[0x00000000000000000000000000000000000000b0][0xd1ce0000000000000000000000000000000000d1]: 0 -> 5  (u256, bytes 0-31)
          line 3: slot 0x546c0815e385277d06d5a33258872dc95100074f930a847f8edebe88520bb922
            Pool.allowed[cy][0x00000000000000000000000000000000000000b0]: 0 -> 40  (u256, bytes 0-31)
          line 4: slot 0x526948be5b0f8c38c19603d6154ce3290a98fae2dbc67e40a08192e31fbdf48c
            Pool.loans[7].amount: 0 -> 900  (u256, bytes 0-31)
          line 5: slot 0x7cb9d56ca0fbdbb741c389748dedda63302b275df597cea61d2ccd1b9e3b6c57
            Pool.balances[cy]: 100 -> 60  (u256, bytes 0-31)
          line 6: slot 0x428bc41b7044dc6faf54a71c7bb3075b1543b53379bd48105c400261c610646f
            Pool.stakes[cy].debt: 0 -> 3  (u256, bytes 0-31)
          line 7: slot 0x7cb9d56ca0fbdbb741c389748dedda63302b275df597cea61d2ccd1b9e3b6c57
            Pool.balances[cy]: 60 -> 20  (u256, bytes 0-31)
          6 writes, 6 named changes, 0 unexplained bytes, 0 contested slots, 0 warnings

          """,
      }
  })
}

test "a found key can show a contest" with scenarios {
  with_tool(() => {
    write_file("layout", twins)
    write_file("writes", twins_write)
    expect run_command("explain layout writes --find-keys") == CommandResult {
      exit_code: 1,
      stdout: """
        line 1: slot 0x808d132850b0194bc81f35c217693819cf100287abae6caaa4aa1cf92bf5be0f
          !! contested: claimed by Old and New
          Old.balances[0xa11ce000000000000000000000000000000000a1]: 10 -> 25  (u256, bytes 0-31)
          New.credit[0xa11ce000000000000000000000000000000000a1]: 10 -> 25  (u128, bytes 0-15)
        1 write, 2 named changes, 0 unexplained bytes, 1 contested slot, 0 warnings

        """,
    }
  })
}
