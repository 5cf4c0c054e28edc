"""Checks that following a chain of keys, a round for each, costs about as much as one search.

Each limit is a multiple of the time that the report takes with the keys listed, so that it means
the same on any machine, however busy it is.
"""
import random
import re

from program import run, save

TOKEN = "balances: map<address, u256>, allowed: map<address, map<address, u256>>"


def addresses(count):
    return [f"0x{random.getrandbits(160):040x}" for _ in range(count)]


def chain(users):
    """Each user but the first is only seen as the spender of the one before."""
    return [f"P.balances[{users[0]}]", *(f"P.allowed[{a}][{b}]" for a, b in zip(users, users[1:]))]


def writes_to(slots):
    return [f"{slot:#x} 0 1" for slot in slots]


def check(writes, keys, times, exit_codes=(0,)):
    """Both commands have to find `keys`, in `times` the report's time and a second to spare.

    Returns the report.
    """
    save("writes", writes)
    save("keys", keys)
    report, seconds = run("explain", "layout", "writes", "-k", "keys", exit_codes=exit_codes)
    limits = {"exit_codes": exit_codes, "seconds": times * seconds + 1}
    found = run("keys", "layout", "writes", **limits).output
    assert sorted(re.findall(r"(?m)^\w+", found)) == sorted(keys)
    assert run("explain", "layout", "writes", "--find-keys", **limits).output == report
    return report
