# SLOT OLD NEW
0 0x001e00a11ce00000000000000000000000000000000001 0x001e00b0b0000000000000000000000000000000000002
1 1 2
0xb862f3277f7d1cc3309868eedb59f135fe0f69bff26bd4af5cb003b563b90b76 0x1e 0x2d0000001e
0xe90af0ae61f5c2959dc1cfa19bdbb03c53cd2a9afafd5a238752a92f36467ded 0x6b49d200000000000000000000000000000001f4 0x6b49d20000000000000000000000000000000384
0x60c820603dc42190f67a0cdb24a2cbe34e037933b3a4bb99742c4404f6bc6577 0 1000
