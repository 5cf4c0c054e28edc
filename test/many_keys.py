#!/usr/bin/env python3
"""Finds the keys in 65,000 writes by 3,000 unlisted users, with a map of maps and 5,000 loans."""
import collections
import os
import random
import re
import resource
import subprocess

PROGRAM = os.environ["PROGRAM"]
USERS, LOANS, WRITES, SECONDS = 3_000, 5_000, 65_000, 10


def run(*arguments):
    """Limits the processor's time and not the clock's, since other tests share the machine."""
    def limit_time():
        resource.setrlimit(resource.RLIMIT_CPU, (SECONDS, SECONDS))

    return subprocess.check_output([PROGRAM, *arguments], text=True, preexec_fn=limit_time)


def check(holders, approvals):
    names = [f"P.balances[{user}]" for user in holders]
    names += [f"P.allowed[{owner}][{spender}]" for owner, spender in approvals]
    names += [f"P.loans[{n}].{field}" for n in range(LOANS) for field in ["borrower", "amount"]]
    slots = [slot for at in range(0, len(names), 1000)
             for slot in re.findall(r"slot (\w+)", run("locate", "layout", *names[at:at + 1000]))]
    slots += random.choices(slots, k=WRITES - len(slots))
    random.shuffle(slots)
    values = collections.Counter()
    with open("writes", "w") as file:
        for slot in slots:
            values[slot] += 1
            file.write(f"{slot} {values[slot] - 1} {values[slot]}\n")

    found = [line.split()[0] for line in run("keys", "layout", "writes").splitlines()]
    assert sorted(found) == sorted([*users, *map(str, range(LOANS))])
    summary = run("explain", "layout", "writes", "--find-keys").splitlines()[-1]
    assert summary == ("65,000 writes, 65,000 named changes, 0 unexplained bytes, "
                       "0 contested slots, 0 warnings"), summary


random.seed(1)
users = [f"0x{random.getrandbits(160):040x}" for _ in range(USERS)]
with open("layout", "w") as file:
    file.write("""
        struct Loan { borrower: address, amount: u256 }
        module P { balances: map<address, u256>, allowed: map<address, map<address, u256>>
                   loans: map<u256, Loan> }
    """)

check(users, [random.sample(users, 2) for _ in range(40_000)])

# Here each user is only found under the one before, so there are 3,000 rounds.
check(users[:1], zip(users, users[1:]))
