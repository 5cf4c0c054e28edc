#!/usr/bin/env python3
"""Times a chain of keys among each kind of write that has nothing to do with it."""
import random

from program import save, slots_of
from timed_chain import TOKEN, addresses, chain, check, writes_to


def check_unrelated_writes(kind, count=300_000):
    """`count` writes of one kind are mixed in with a chain of 3,000."""
    other = {"pushes": "[Order]", "pushes and pops": "[Round]", "large items": "[Large]",
             "entries": "map<u256, u256>"}.get(kind, "u256")
    save("layout", ["struct Order { amount: u256, memo: [u8] }",
                    "struct Round { total: u256, paid: map<address, u256> }",
                    "struct Large { totals: [u256; 9999], paid: map<address, u256> }",
                    f"module P {{ {TOKEN}, other: {other} }}"])
    keys = addresses(3_000)
    own, *slots = slots_of(["P.other", *chain(keys)])
    writes = writes_to(slots)
    if kind == "pushes":
        [first] = slots_of(["P.other[0]"])
        writes += [line for n in range(count // 2)
                   for line in [f"{first + 2 * n} 0 1", f"{own} {n} {n + 1}"]]
    elif kind == "pushes and pops":
        writes += [f"{own} {random.randrange(50)} {random.randrange(50)}" for _ in range(count)]
    elif kind == "large items":
        [first] = slots_of(["P.other[0]"])
        writes += writes_to(range(first, first + count))
    elif kind == "entries":
        # These keys are found too, but are too wide for an address or an index.
        wide = [str(2**256 - 1 - n) for n in range(count)]
        writes += writes_to(slots_of([f"P.other[{key}]" for key in wide]))
        keys += wide
    elif kind == "strays":
        writes += writes_to(random.getrandbits(256) for _ in range(count))
    random.shuffle(writes)

    # A stray write is marked, and so is a length that was shuffled out of its order.
    check(writes, keys, times=5, exit_codes=(0, 1))


random.seed(1)
for each in ["pushes", "pushes and pops", "large items", "entries", "strays"]:
    check_unrelated_writes(each)
