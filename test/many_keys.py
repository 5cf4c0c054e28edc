#!/usr/bin/env python3
"""Finds the keys in 65,000 writes by 3,000 unlisted users, with a map of maps and 5,000 loans."""
import collections
import random

from program import save, slots_of
from timed_chain import TOKEN, addresses, chain, check

USERS, LOANS, WRITES = 3_000, 5_000, 65_000


def check_pool(users, entries):
    """Writes to each of the users' `entries` and to every loan, and to some of them again."""
    loans = [str(n) for n in range(LOANS)]
    fields = [f"P.loans[{n}].{field}" for n in loans for field in ["borrower", "amount"]]
    slots = slots_of(entries + fields)
    slots += random.choices(slots, k=WRITES - len(slots))
    random.shuffle(slots)
    values, writes = collections.Counter(), []
    for slot in slots:
        values[slot] += 1
        writes.append(f"{slot:#x} {values[slot] - 1} {values[slot]}")

    summary = check(writes, users + loans, times=5).splitlines()[-1]
    assert summary == ("65,000 writes, 65,000 named changes, 0 unexplained bytes, "
                       "0 contested slots, 0 warnings"), summary


random.seed(1)
users = addresses(USERS)
save("layout", ["struct Loan { borrower: address, amount: u256 }",
                f"module P {{ {TOKEN}, loans: map<u256, Loan> }}"])
balances = [f"P.balances[{user}]" for user in users]
approvals = ["P.allowed[{}][{}]".format(*random.sample(users, 2)) for _ in range(40_000)]
check_pool(users, balances + approvals)

# Here each user is only found under the one before, so there are 3,000 rounds.
check_pool(users, chain(users))
