#!/usr/bin/env python3
# Measures the peak resident memory of limited runs, and compares it with README.md's allowance. Run
# it from the project's top, on Linux.
import os
import re
import subprocess
import sys

LARGEST_WORLD = "--names 4 --blocks 10 --records 7 --depth 20"

# Each command, and its limits.
RUNS = [
    ("search --left records,unlink=revoke", [100_000, 6_500_000]),
    ("search", [1_050_000]),
    ("survey", [100_000]),
]


def allowed_bytes(command, limit):
    with open("README.md") as readme:
        megabytes, each = re.search(r"allow\s+(\d+) MB, and (\d+) bytes", readme.read()).groups()
    return int(megabytes) * 1_000_000 + int(each) * limit


def used_bytes(command, limit):
    arguments = f"tmp/fsdiff {command} {LARGEST_WORLD} --max-states {limit}".split()
    process = subprocess.Popen(arguments, stdout=subprocess.DEVNULL)
    _, status, usage = os.wait4(process.pid, 0)
    assert status == 0, arguments
    return usage.ru_maxrss * 1024


subprocess.run(["stet", "build", "-o", "tmp/fsdiff"], check=True)
failures = 0
for command, limits in RUNS:
    for limit in limits:
        used, allowed = used_bytes(command, limit), allowed_bytes(command, limit)
        print(f"{used / 1e6:5.0f} of {allowed / 1e6:5.0f} MB: {command} --max-states {limit}", flush=True)
        failures += used > allowed

if failures:
    sys.exit(f"{failures} runs took more than their allowance")
