#!/usr/bin/env python3
"""Times a chain of keys beside a map of arrays, and a long one among a million writes."""
import random

from program import save, slots_of
from timed_chain import TOKEN, addresses, chain, check, writes_to


def check_unwritten_orders():
    save("layout", ["struct Order { amount: u256, memo: [u8] }",
                    f"module P {{ {TOKEN}, loans: map<u256, u256>",
                    "orders: map<address, [Order]> }"])
    users, loans = addresses(3_000), [str(n) for n in range(5_000)]
    names = [f"P.balances[{user}]" for user in users[:2_899]] + [f"P.loans[{n}]" for n in loans]
    check(writes_to(slots_of(names + chain(users[2_899:]))), users + loans, times=5)


def check_long_log():
    save("layout", [f"module P {{ {TOKEN}, log: [u256] }}"])
    users = addresses(10_000)
    log, *slots = slots_of(["P.log[0]", *chain(users)])
    check(writes_to(slots + [log + n for n in range(990_000)]), users, times=10)


random.seed(1)
check_unwritten_orders()
check_long_log()
