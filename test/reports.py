#!/usr/bin/env python3
# Checks the built program's reports as a reader would, from their text alone.
import os
import re
import subprocess

DEPTH = 7
COMPARISONS = [
    ("entries", "records"),
    ("entries,rename=refuse,unlink=refuse,full=refuse", "records"),
    ("entries,rename=files,unlink=revoke,full=spill", "records,full=refuse"),
    ("records,full=spill", "entries,full=spill"),
    ("records,unlink=revoke", "records,rename=refuse,unlink=refuse"),
    ("entries,unlink=revoke", "entries"),
]


def run(left, right, *arguments):
    command = [os.environ["PROGRAM"], "--left", left, "--right", right, *arguments]
    return subprocess.run(command, check=True, capture_output=True, text=True).stdout


def search(left, right, depth):
    """Returns the lines of each example, by its heading."""
    report = run(left, right, "search", "--depth", str(depth))
    assert f"\nDepth:  {depth}, " in report, report
    examples = re.findall(r"^  \d+\.\d+ (.*)\n((?:      .*\n)+)", report, re.MULTILINE)
    by_heading = {heading: [line[6:] for line in body.splitlines()] for heading, body in examples}
    assert f"\nFound:  {len(by_heading)} distinct" in report, report
    return by_heading


for left, right in COMPARISONS:
    examples = search(left, right, DEPTH)
    assert examples, (left, right)

    # Each example replays to the lines that were printed, and only its last call differs.
    for lines in examples.values():
        calls = [line.split("  ")[0] for line in lines]
        assert run(left, right, "replay", *calls).splitlines() == lines, lines
        assert [line for line in lines if " | " in line] == lines[-1:], lines

    # A shallower search finds just the examples that are short enough for it.
    for depth in range(1, DEPTH):
        short_enough = {heading: lines for heading, lines in examples.items() if len(lines) <= depth}
        assert search(left, right, depth) == short_enough, (left, right, depth)

    assert search(left, left, DEPTH) == {}, left
