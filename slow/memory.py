#!/usr/bin/env python3
# Measures the peak resident memory of limited runs, and compares it with README.md's allowance. Run
# it from the project's top, on Linux.
import os
import re
import subprocess
import sys

LARGEST_WORLD = "--names 4 --blocks 10 --records 7 --depth 20"


def doublings(first, last):
    return [2**power for power in range(first, last + 1)]


# Each command, and its limits. A state is largest with `records` on both sides. A limit that's a
# power of two is the worst, since the table of states doubles for its last one. A survey takes more
# as it has more pairs, but all of them would take hours at the larger limits.
RUNS = [
    ("search --left records", doublings(0, 23)),
    ("search --left records --without append --without rename --without unlink", doublings(12, 20)),
    ("search --right entries", doublings(12, 20)),
    ("survey", doublings(12, 16)),
    ("survey --allow design=records --allow rename=replace --allow full=short", doublings(17, 22)),
    ("search --left records,unlink=revoke", [100_000, 6_500_000]),
    ("search", [1_050_000]),
    ("survey", [100_000]),
]


def allowed_bytes(command, limit):
    sentence = rf"For `{command.split()[0]}`, allow (\d+) MB, and (\d+) bytes for each state"
    with open("README.md") as readme:
        megabytes, each = re.search(sentence, readme.read()).groups()
    return int(megabytes) * 1_000_000 + int(each) * limit


def used_bytes(command, limit):
    arguments = f"tmp/fsdiff {command} {LARGEST_WORLD} --max-states {limit}".split()
    process = subprocess.Popen(arguments, stdout=subprocess.DEVNULL)
    _, status, usage = os.wait4(process.pid, 0)
    assert status == 0, arguments
    return usage.ru_maxrss * 1024


subprocess.run(["stet", "build", "-o", "tmp/fsdiff"], check=True)
failures = 0
for command, limits in RUNS:
    for limit in limits:
        used, allowed = used_bytes(command, limit), allowed_bytes(command, limit)
        print(f"{used / 1e6:5.0f} of {allowed / 1e6:5.0f} MB: {command} --max-states {limit}", flush=True)
        failures += used > allowed

if failures:
    sys.exit(f"{failures} runs took more than their allowance")
