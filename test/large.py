#!/usr/bin/env python3
"""Explains a million writes with 10,000 known keys, which lead to 100 million nested entries."""
import random

from program import run, save, slots_of

KEYS, PUSHES = 10_000, 495_000

random.seed(1)
save("layout", ["module T { holders: [u256], allowed: map<address, map<address, u256>> }"])
save("keys", (f"k{n} = {random.getrandbits(160):#x}" for n in range(KEYS)))

names = [f"T.allowed[k{n}][k{random.randrange(KEYS)}]" for n in range(KEYS)]
first_item, *entries = slots_of(["T.holders[0]", *names], "-k", "keys")
writes = [f"{slot:#x} 0 5" for slot in entries]
for n in range(PUSHES):
    writes += [f"{first_item + n:#x} 0 7", f"0 {n} {n + 1}"]
save("writes", writes)

report = run("explain", "layout", "writes", "-k", "keys").output
*paragraphs, summary = report.splitlines()
expected = [f"  {name}: 0 -> 5  (u256, bytes 0-31)" for name in names]
for n in range(PUSHES):
    expected.append(f"  T.holders[{n}]: 0 -> 7  (u256, bytes 0-31)")
    expected.append(f"  T.holders.length: {n} -> {n + 1}  (u32, bytes 0-3)")

assert paragraphs[1::2] == expected
assert summary == ("1,000,000 writes, 1,000,000 named changes, 0 unexplained bytes, "
                   "0 contested slots, 0 warnings"), summary

folded = run("explain", "layout", "writes", "-k", "keys", "--fold", "T.holders").output.splitlines()
assert folded == [*paragraphs[:2 * KEYS], "folded T.holders: 990,000 changes", summary]
