0xc64dab2616622f0a6bf796dd04af6bb5e826f456ffddf39d6217b04110c11d7e 0 500
0xb061de6fb92648849f19db6c97a0e85ba74862c088cf4f144aa9227343b056b8 0 200
0xc64dab2616622f0a6bf796dd04af6bb5e826f456ffddf39d6217b04110c11d7e 500 700
0x8b2efbe511fd46626255bb477bcce7d5767723f661a22fad0435823222db5b58 0 50
