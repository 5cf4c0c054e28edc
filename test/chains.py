#!/usr/bin/env python3
"""Checks that following a chain of keys, a round for each, costs about as much as one search.

Each limit is a multiple of the time that the report takes with the keys listed, so that it means the
same on any machine. They're in the processor's time, since other tests share the machine.
"""
import math
import os
import random
import re
import resource
import subprocess
import sys

PROGRAM = os.environ["PROGRAM"]
TOKEN = "balances: map<address, u256>, allowed: map<address, map<address, u256>>"


def save(name, lines):
    with open(name, "w") as file:
        file.writelines(f"{line}\n" for line in lines)


def slots_of(names):
    return [int(slot, 0) for at in range(0, len(names), 1000) for slot in re.findall(
        r"slots? (\w+)", run("locate", "layout", *names[at:at + 1000])[0])]


def run(*arguments, seconds=300):
    """Returns what was printed, and the time that it took."""
    def limit_time():
        resource.setrlimit(resource.RLIMIT_CPU, (math.ceil(seconds),) * 2)

    before = sum(os.times()[2:4])
    done = subprocess.run([PROGRAM, *arguments], capture_output=True, text=True,
                          preexec_fn=limit_time)
    if done.returncode not in [0, 1] or done.stderr:
        with open("layout") as layout:
            sys.exit(f"{arguments[0]} exited with {done.returncode}, given {seconds:.1f} s: "
                     f"{done.stderr}\n{layout.read()}")
    return done.stdout, sum(os.times()[2:4]) - before


def addresses(count):
    return [f"0x{random.getrandbits(160):040x}" for _ in range(count)]


def chain(users):
    """Each user but the first is only seen as the spender of the one before."""
    return [f"P.balances[{users[0]}]", *(f"P.allowed[{a}][{b}]" for a, b in zip(users, users[1:]))]


def writes_to(slots):
    return [f"{slot:#x} 0 1" for slot in slots]


def check(writes, keys, times):
    """Both commands have to find `keys`, in `times` the report's time and a second to spare."""
    save("writes", writes)
    save("keys", keys)
    report, seconds = run("explain", "layout", "writes", "-k", "keys")
    limit = times * seconds + 1
    found, _ = run("keys", "layout", "writes", seconds=limit)
    assert sorted(re.findall(r"(?m)^\w+", found)) == sorted(keys)
    assert run("explain", "layout", "writes", "--find-keys", seconds=limit)[0] == report


def check_unwritten_orders():
    save("layout", ["struct Order { amount: u256, memo: [u8] }",
                    f"module P {{ {TOKEN}, loans: map<u256, u256>, orders: map<address, [Order]> }}"])
    users, loans = addresses(3_000), [str(n) for n in range(5_000)]
    names = [f"P.balances[{user}]" for user in users[:2_899]] + [f"P.loans[{n}]" for n in loans]
    check(writes_to(slots_of(names + chain(users[2_899:]))), users + loans, times=5)


def check_long_log():
    save("layout", [f"module P {{ {TOKEN}, log: [u256] }}"])
    users = addresses(10_000)
    log, *slots = slots_of(["P.log[0]", *chain(users)])
    check(writes_to(slots + [log + n for n in range(990_000)]), users, times=10)


def random_variable(links, numbers, are_indexes):
    """Returns a type that takes a few million visits to search, and the structs that it uses."""
    indexes = numbers + (links if are_indexes else 0)
    layers = {"map<address, {}>": links + numbers, "map<u32, {}>": indexes, "map<u16, {}>": numbers,
              "map<u8, {}>": 0, "map<bool, {}>": 2, "[{}]": 100 + indexes, "[{}; 30]": 30, "S": 1}
    while True:
        text = random.choice(["[u8]", "map<u8, u8>", "map<u8, map<address, u8>>"])
        structs, visits = [], 0
        for layer in random.choices(list(layers), k=random.randint(2, 5)):
            visits = layers[layer] * (1 + visits)
            if layer == "S":
                structs.append(f"struct S{len(structs)} {{ paid: map<address, u8>, rest: {text} }}")
                text, visits = f"S{len(structs) - 1}", visits + links + numbers
            else:
                text = layer.format(text)
        if 2_000_000 < visits < 8_000_000:
            return text, structs


def check_random_variable():
    """No key fits a u8, the loans' fit a u16, and the users' may be small enough to be indexes."""
    loans, are_indexes = [str(n) for n in range(300, 500)], random.random() < 0.4
    users = [f"0x{70_000 + n:040x}" for n in range(300)] if are_indexes else addresses(300)
    text, structs = random_variable(len(users), len(loans), are_indexes)
    save("layout", [*structs, f"module P {{ {TOKEN}, loans: map<u256, u256>, other: {text} }}"])
    names = [f"P.loans[{n}]" for n in loans] + chain(users)
    check(writes_to(slots_of(names)), loans + users, times=10)


def check_unrelated_writes(kind, count=300_000):
    """`count` writes of one kind are mixed in with a chain of 3,000."""
    other = {"pushes": "[Order]", "pushes and pops": "[Round]", "large items": "[Large]",
             "entries": "map<u256, u256>"}.get(kind, "u256")
    save("layout", ["struct Order { amount: u256, memo: [u8] }",
                    "struct Round { total: u256, paid: map<address, u256> }",
                    "struct Large { totals: [u256; 9999], paid: map<address, u256> }",
                    f"module P {{ {TOKEN}, other: {other} }}"])
    keys = addresses(3_000)
    own, *slots = slots_of(["P.other", *chain(keys)])
    writes = writes_to(slots)
    if kind == "pushes":
        [first] = slots_of(["P.other[0]"])
        writes += [line for n in range(count // 2)
                   for line in [f"{first + 2 * n} 0 1", f"{own} {n} {n + 1}"]]
    elif kind == "pushes and pops":
        writes += [f"{own} {random.randrange(50)} {random.randrange(50)}" for _ in range(count)]
    elif kind == "large items":
        [first] = slots_of(["P.other[0]"])
        writes += writes_to(range(first, first + count))
    elif kind == "entries":
        # These keys are found too, but are too wide for an address or an index.
        wide = [str(2**256 - 1 - n) for n in range(count)]
        writes += writes_to(slots_of([f"P.other[{key}]" for key in wide]))
        keys += wide
    elif kind == "strays":
        writes += writes_to(random.getrandbits(256) for _ in range(count))
    random.shuffle(writes)
    check(writes, keys, times=5)


random.seed(1)
check_unwritten_orders()
for _ in range(30):
    check_random_variable()
check_long_log()
for each in ["pushes", "pushes and pops", "large items", "entries", "strays"]:
    check_unrelated_writes(each)
