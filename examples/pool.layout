module Pool {
  fee_bps: u16
  supply: u256
  balances: map<address, u256>
  loans: map<address, map<u32, u256>>
}
