// explain --fold.
import server/scenarios { CommandResult, run_command, write_file }
import ../main { with_tool }

const lender = `
  struct Loan { borrower: address, is_open: bool, amount: u256 }
  module Pool {
    owner: address
    fee: u16
    fee_cap: u16
    supply: u256
    balances: map<address, u256>
    holders: [address]
    loans: map<u256, Loan>
  }
  module Bonus at 100 { supply: u256 }
  `

pub fn explain_lender(options: Str, input: Str) -> CommandResult {
  write_file("layout", lender)
  write_file("keys", "ann = 0xa1\nbob = 0xb0\n7\n")
  run_command("explain layout - {options}", input: input)
}

test "each folded variable with changes gets one line, in declared order" with scenarios {
  with_tool(() => {
    options =
      "-k keys --fold Pool.balances --fold Pool.loans --fold Pool.supply --fold Pool.balances"
    changes = """
      0x6b84f576dc6d34b6d60f90350f6fb817b288665bb4c0dcd9d88e23d429eb2ad8 100 60  # Pool.balances[ann]
      0x140ce174939c286918649065d317a6d2c07a985821e14cb81ff0e70179523ea1 0 50  # Pool.balances[bob]
      1 100 110
      0 161 176
      100 0 5
      0x140ce174939c286918649065d317a6d2c07a985821e14cb81ff0e70179523ea1 50 50  # Pool.balances[bob]
      """
    expect explain_lender(options, changes) == CommandResult {
      stdout: """
        line 4: slot 0
          Pool.owner: ann -> bob  (address, bytes 0-19)
        line 5: slot 100
          Bonus.supply: 0 -> 5  (u256, bytes 0-31)
        line 6: slot 0x140ce174939c286918649065d317a6d2c07a985821e14cb81ff0e70179523ea1, no change
        folded Pool.supply: 1 change
        folded Pool.balances: 2 changes
        6 writes, 5 named changes, 0 unexplained bytes, 0 contested slots, 0 warnings

        """,
    }
  })
}

test "a folded variable's packed neighbors are still printed" with scenarios {
  with_tool(() => {
    options = "-k keys --fold Pool.fee"
    changes = """
      0 0x64001e00000000000000000000000000000000000000a1 0x64002800000000000000000000000000000000000000a1
      0 0x64002800000000000000000000000000000000000000a1 0xc8003200000000000000000000000000000000000000b0
      """
    expect explain_lender(options, changes) == CommandResult {
      stdout: """
        line 2: slot 0
          Pool.owner: ann -> bob  (address, bytes 0-19)
          Pool.fee_cap: 100 -> 200  (u16, bytes 22-23)
        folded Pool.fee: 2 changes
        2 writes, 4 named changes, 0 unexplained bytes, 0 contested slots, 0 warnings

        """,
    }
  })
}

test "a fold covers fields, items, entries and lengths" with scenarios {
  with_tool(() => {
    options = "-k keys --fold Pool.loans --fold Pool.holders"
    changes = """
      0x4ac594fcbe05de51040e90234446fd8d03b4d7bf6b76f0eaf799e697015fa269 0 0x100000000000000000000000000000000000000a1  # Pool.loans[7].borrower, and .is_open
      0x4ac594fcbe05de51040e90234446fd8d03b4d7bf6b76f0eaf799e697015fa26a 0 900  # Pool.loans[7].amount
      0x7d751ff61865f7de3d8b8c2316aeea1f2ae83c679ff9e54dbb00726cec883a4e 0 161  # Pool.holders[0]
      3 0 1
      """
    expect explain_lender(options, changes) == CommandResult {
      stdout: """
        folded Pool.holders: 2 changes
        folded Pool.loans: 3 changes
        4 writes, 5 named changes, 0 unexplained bytes, 0 contested slots, 0 warnings

        """,
    }
  })
}

test "folding keeps the warnings, and a change that's past the end" with scenarios {
  with_tool(() => {
    options = "-k keys --fold Pool.holders --fold Pool.balances"
    changes = """
      3 1 2
      0x7d751ff61865f7de3d8b8c2316aeea1f2ae83c679ff9e54dbb00726cec883a4f 0 161  # Pool.holders[1]
      0x7d751ff61865f7de3d8b8c2316aeea1f2ae83c679ff9e54dbb00726cec883a50 0 176  # Pool.holders[2]
      0x6b84f576dc6d34b6d60f90350f6fb817b288665bb4c0dcd9d88e23d429eb2ad8 100 60  # Pool.balances[ann]
      0x6b84f576dc6d34b6d60f90350f6fb817b288665bb4c0dcd9d88e23d429eb2ad8 70 20  # Pool.balances[ann]
      """
    expect explain_lender(options, changes) == CommandResult {
      exit_code: 1,
      stdout: """
        line 3: slot 0x7d751ff61865f7de3d8b8c2316aeea1f2ae83c679ff9e54dbb00726cec883a50
          Pool.holders[2]: 0x0000000000000000000000000000000000000000 -> bob  (address, bytes 0-19)
            !! item 2 is past the end: the array's length is at most 2
        line 5: slot 0x6b84f576dc6d34b6d60f90350f6fb817b288665bb4c0dcd9d88e23d429eb2ad8
          !! the old value isn't what line 4 left in this slot
        folded Pool.balances: 2 changes
        folded Pool.holders: 2 changes
        5 writes, 5 named changes, 0 unexplained bytes, 0 contested slots, 2 warnings

        """,
    }
  })
}

test "entries are folded under keys that were found" with scenarios {
  with_tool(() => {
    options = "--find-keys --fold Pool.balances"
    changes = """
      0x9cceab7623cea8a94a969b6e5e9453f2b45aa3372e3aa4345edadb53b8055d97 0 5  # Pool.balances[0xc0ffee…]
      0x809a9e294e63b1aa4cbee2972c4deea6321900e022307f92fccfc8fbac3a40e5 0 900  # Pool.loans[2^256 - 1].amount
      1 0 5
      """
    expect explain_lender(options, changes) == CommandResult {
      stdout: """
        line 2: slot 0x809a9e294e63b1aa4cbee2972c4deea6321900e022307f92fccfc8fbac3a40e5
          Pool.loans[115792089237316195423570985008687907853269984665640564039457584007913129639935].amount: 0 -> 900  (u256, bytes 0-31)
        line 3: slot 1
          Pool.supply: 0 -> 5  (u256, bytes 0-31)
        folded Pool.balances: 1 change
        3 writes, 3 named changes, 0 unexplained bytes, 0 contested slots, 0 warnings

        """,
    }
  })
}

test "a folded map's entry is still shown if it lands on a folded owner" with scenarios {
  with_tool(() => {
    write_file("layout", `module Vault { owner: address, notes: map<bytes32, u256> }`)

    // This key puts its entry of Vault.notes at slot 0.
    forged = "0x5df69b20b88d17959b112601a4d8945892956d8c18157eb2034fb6711440da7d"
    write_file("keys", "ann = 0xa1\nbob = 0xb0\nforged = {forged}\n")
    write_file(
      "writes",
      """
        0x42f601e7055af973557dd785a1e15005f4f2cb3cc1cbccb0fc2b9bd83faa219e 0x0 0x5  # Vault.notes[ann]
        0 0xa1 0xb0
        0x42f601e7055af973557dd785a1e15005f4f2cb3cc1cbccb0fc2b9bd83faa219e 0x6 0x7  # Vault.notes[ann]
        """,
    )
    expect run_command("explain layout writes -k keys --fold Vault.notes --fold Vault.owner")
      == CommandResult {
        exit_code: 1,
        stdout: """
          line 2: slot 0
            !! contested: variables of Vault collide here
            Vault.owner: ann -> bob  (address, bytes 0-19)
            Vault.notes[forged]: 161 -> 176  (u256, bytes 0-31)
          line 3: slot 0x42f601e7055af973557dd785a1e15005f4f2cb3cc1cbccb0fc2b9bd83faa219e
            !! the old value isn't what line 1 left in this slot
          folded Vault.notes: 2 changes
          3 writes, 4 named changes, 0 unexplained bytes, 1 contested slot, 1 warning

          """,
      }
  })
}
