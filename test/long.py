#!/usr/bin/env python3
"""Checks that a long search is announced before it starts, and that it then runs to its end."""
import contextlib
import os
import random
import subprocess
import threading

from program import PROGRAM, save, slots_of

LINE = "slotlens: searching {} may take long: list fewer keys or lower --reach\n"


@contextlib.contextmanager
def started(*arguments, seconds, stderr=subprocess.PIPE):
    """Kills the program after `seconds`, or once the caller is done with it."""
    with subprocess.Popen([PROGRAM, *arguments], stdout=subprocess.PIPE, stderr=stderr,
                          text=True) as process:
        timer = threading.Timer(seconds, process.kill)
        timer.start()
        try:
            yield process
        finally:
            timer.cancel()
            process.kill()


# The first variable would take minutes, so the others' lines can't have waited for its search.
random.seed(1)
save("keys", map(str, [*(random.getrandbits(160) for _ in range(10_000)), *range(1, 101)]))
save("farm", ["""
    struct Round { total: u256, paid: map<address, u256> }
    module Farm { rounds: map<u256, [Round]>, allowed: map<address, map<address, u256>> }
    module Grid at 9 { size: u8, cells: [[[[[[u8]]]]]] }
"""])
save("writes", ["0 0 1"])
for command in [["explain", "farm", "writes"], ["layout", "farm"], ["keys", "farm", "writes"],
                ["explain", "farm", "writes", "--find-keys"]]:
    with started(*command, "-k", "keys", seconds=10) as process:
        for name in ["Farm.rounds", "Grid.cells"]:
            assert process.stderr.readline() == LINE.format(name), (command, name)

# This is just over a billion visits, and B lies on the very last of them.
LAST = "A.x[333333333][true]"
save("long", ["module A { x: [map<bool, u8>; 333333334] }"])
slot = "0x{:064x}".format(*slots_of([LAST], layout="long"))
save("both", [f"module A {{ x: [map<bool, u8>; 333333334] }} module B at {slot} {{ y: u8 }}"])
save("writes", [f"{slot} 0 1"])
report = (f"line 1: slot {slot}\n  {LAST}: 0 -> 1  (u8, byte 0)\n"
          "1 write, 1 named change, 0 unexplained bytes, 0 contested slots, 0 warnings\n")
listing = ("module A\n  x: [map<bool, u8>; 333333334] at slots 0-333333333\n"
           f"module B\n  y: u8 at slot {slot}, byte 0\n    !! shares a slot with {LAST}\n")

# The answer is the same if nobody is left to read the line.
reader, unread = os.pipe()
os.close(reader)
with (started("explain", "long", "writes", seconds=300) as explain,
      started("layout", "both", seconds=300) as layout,
      started("explain", "long", "writes", seconds=300, stderr=unread) as unheard):
    assert (*explain.communicate(), explain.returncode) == (report, LINE.format("A.x"), 0)
    assert (*layout.communicate(), layout.returncode) == (listing, LINE.format("A.x"), 1)
    assert (unheard.communicate()[0], unheard.returncode) == (report, 0), unheard.returncode

# A.x is long in both rounds, and announced once. A.deep is only long with the key that's found.
save("late", ["module A { x: [map<bool, u8>; 333333334], deep: map<u8, [[[[[[u8]]]]]]> }"])
[deep] = slots_of(["A.deep[7]"], layout="late")
save("writes", [f"{deep} 0 1"])
with (started("keys", "late", "writes", seconds=300) as keys,
      started("explain", "late", "writes", "--find-keys", seconds=300) as explain):
    for process in [keys, explain]:
        for name in ["A.x", "A.deep"]:
            assert process.stderr.readline() == LINE.format(name), (process.args, name)
