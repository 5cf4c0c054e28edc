#!/usr/bin/env python3
"""Explains a million writes with 10,000 known keys, which lead to 100 million nested entries."""
import os
import random
import re
import subprocess

PROGRAM = os.environ["PROGRAM"]
KEYS, PUSHES = 10_000, 495_000

random.seed(1)
with open("layout", "w") as file:
    file.write("module T { holders: [u256], allowed: map<address, map<address, u256>> }")
with open("keys", "w") as file:
    file.writelines(f"k{n} = {random.getrandbits(160):#x}\n" for n in range(KEYS))

names = [f"T.allowed[k{n}][k{random.randrange(KEYS)}]" for n in range(KEYS)]
located = subprocess.check_output([PROGRAM, "locate", "layout", "-k", "keys", "T.holders[0]", *names])
first_item, *entries = [int(slot, 16) for slot in re.findall(rb"slot (0x\w+)", located)]

with open("writes", "w") as file:
    file.writelines(f"{slot:#x} 0 5\n" for slot in entries)
    file.writelines(f"{first_item + n:#x} 0 7\n0 {n} {n + 1}\n" for n in range(PUSHES))

report = subprocess.check_output([PROGRAM, "explain", "layout", "writes", "-k", "keys"], text=True)
*paragraphs, summary = report.splitlines()
expected = [f"  {name}: 0 -> 5  (u256, bytes 0-31)" for name in names]
for n in range(PUSHES):
    expected.append(f"  T.holders[{n}]: 0 -> 7  (u256, bytes 0-31)")
    expected.append(f"  T.holders.length: {n} -> {n + 1}  (u32, bytes 0-3)")

assert paragraphs[1::2] == expected
assert summary == ("1,000,000 writes, 1,000,000 named changes, 0 unexplained bytes, "
                   "0 contested slots, 0 warnings"), summary

command = [PROGRAM, "explain", "layout", "writes", "-k", "keys", "--fold", "T.holders"]
folded = subprocess.check_output(command, text=True).splitlines()
assert folded == [*paragraphs[:2 * KEYS], "folded T.holders: 990,000 changes", summary]
