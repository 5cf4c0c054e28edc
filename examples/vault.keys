alice = 0xa11ce00000000000000000000000000000000001
bob = 0xb0b0000000000000000000000000000000000002
1
2
