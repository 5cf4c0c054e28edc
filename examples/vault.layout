struct Deposit { amount: u128, unlocks_at: u64, is_frozen: bool }

module Vault {
  owner: address
  paused: bool
  fee_bps: u16
  recent_fees: [u32]
  deposits: map<address, map<u8, Deposit>>
}

# The proxy keeps its admin in slot 0, on top of the vault's owner.
module Proxy { admin: address }
