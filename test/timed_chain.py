"""Checks that following a chain of keys, a round for each, costs about as much as one search.

Each limit is a multiple of the time that the report takes with the keys listed, so that it means
the same on any machine. They're in the processor's time, since other tests share the machine.
"""
import math
import os
import random
import re
import resource
import subprocess
import sys

PROGRAM = os.environ["PROGRAM"]
TOKEN = "balances: map<address, u256>, allowed: map<address, map<address, u256>>"


def save(name, lines):
    with open(name, "w") as file:
        file.writelines(f"{line}\n" for line in lines)


def slots_of(names):
    return [int(slot, 0) for at in range(0, len(names), 1000) for slot in re.findall(
        r"slots? (\w+)", run("locate", "layout", *names[at:at + 1000])[0])]


def run(*arguments, seconds=300):
    """Returns what was printed, and the time that it took."""
    def limit_time():
        resource.setrlimit(resource.RLIMIT_CPU, (math.ceil(seconds),) * 2)

    before = sum(os.times()[2:4])
    done = subprocess.run([PROGRAM, *arguments], capture_output=True, text=True,
                          preexec_fn=limit_time)
    if done.returncode not in [0, 1] or done.stderr:
        with open("layout") as layout:
            sys.exit(f"{arguments[0]} exited with {done.returncode}, given {seconds:.1f} s: "
                     f"{done.stderr}\n{layout.read()}")
    return done.stdout, sum(os.times()[2:4]) - before


def addresses(count):
    return [f"0x{random.getrandbits(160):040x}" for _ in range(count)]


def chain(users):
    """Each user but the first is only seen as the spender of the one before."""
    return [f"P.balances[{users[0]}]", *(f"P.allowed[{a}][{b}]" for a, b in zip(users, users[1:]))]


def writes_to(slots):
    return [f"{slot:#x} 0 1" for slot in slots]


def check(writes, keys, times):
    """Both commands have to find `keys`, in `times` the report's time and a second to spare."""
    save("writes", writes)
    save("keys", keys)
    report, seconds = run("explain", "layout", "writes", "-k", "keys")
    limit = times * seconds + 1
    found, _ = run("keys", "layout", "writes", seconds=limit)
    assert sorted(re.findall(r"(?m)^\w+", found)) == sorted(keys)
    assert run("explain", "layout", "writes", "--find-keys", seconds=limit)[0] == report
