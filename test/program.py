"""What the scripts share: making the built program's files, and running it."""
import collections
import math
import os
import re
import resource
import subprocess
import sys

PROGRAM = os.environ["PROGRAM"]

Run = collections.namedtuple("Run", "output seconds")


def save(name, lines):
    with open(name, "w") as file:
        file.write("\n".join(lines))


def run(command, layout, *arguments, exit_codes=(0,), seconds=300):
    """Ends the script if the program takes too long, complains or exits with another code.

    Times are the processor's and not the clock's, since other tests share the machine.
    """
    def limit_time():
        resource.setrlimit(resource.RLIMIT_CPU, (math.ceil(seconds),) * 2)

    before = sum(os.times()[2:4])
    done = subprocess.run([PROGRAM, command, layout, *arguments], capture_output=True, text=True,
                          preexec_fn=limit_time)
    if done.returncode not in exit_codes or done.stderr:
        with open(layout) as file:
            sys.exit(f"{command} exited with {done.returncode}, given {seconds:.1f} s: "
                     f"{done.stderr}\n{file.read()}")
    return Run(done.stdout, sum(os.times()[2:4]) - before)


def slots_of(names, *options, layout="layout"):
    """Asks `locate` for each name's first slot, with no more names than a command line holds."""
    slots = []
    for at in range(0, len(names), 1000):
        located = run("locate", layout, *options, *names[at:at + 1000], seconds=10).output
        slots += [int(slot, 0) for slot in re.findall(r"slots? (\w+)", located)]
    return slots
