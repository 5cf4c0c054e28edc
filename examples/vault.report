line 2: slot 0
  !! contested: claimed by Vault and Proxy
  Vault.owner: alice -> bob  (address, bytes 0-19)
  Vault.paused: unchanged at false  (bool, byte 20)
  Vault.fee_bps: unchanged at 30  (u16, bytes 21-22)
  Proxy.admin: alice -> bob  (address, bytes 0-19)
line 3: slot 1
  Vault.recent_fees.length: 1 -> 2  (u32, bytes 0-3)
line 4: slot 0xb862f3277f7d1cc3309868eedb59f135fe0f69bff26bd4af5cb003b563b90b76
  Vault.recent_fees[1]: 0 -> 45  (u32, bytes 4-7)
line 5: slot 0xe90af0ae61f5c2959dc1cfa19bdbb03c53cd2a9afafd5a238752a92f36467ded
  Vault.deposits[bob][2].amount: 500 -> 900  (u128, bytes 0-15)
line 6: slot 0x60c820603dc42190f67a0cdb24a2cbe34e037933b3a4bb99742c4404f6bc6577
  ?? unexplained bytes 0-1: 0x0000 -> 0x03e8
5 writes, 5 named changes, 2 unexplained bytes, 1 contested slot, 0 warnings
