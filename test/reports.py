#!/usr/bin/env python3
# Checks the built program's reports as a reader would, from their text alone.
import itertools
import os
import re
import subprocess

DEPTH = 7

# The two setups, and the free blocks and records.
COMPARISONS = [
    ("entries", "records", 4, 4),
    ("entries,rename=refuse,unlink=refuse,full=refuse", "records", 4, 4),
    ("entries,rename=files,unlink=revoke,full=spill", "records,full=refuse", 4, 4),
    ("records,full=spill", "entries,full=spill", 4, 4),
    ("records,unlink=revoke", "records,rename=refuse,unlink=refuse", 4, 4),
    ("entries,unlink=revoke", "entries", 4, 4),
    ("entries", "records", 1, 5),
    ("entries,full=refuse", "records,full=spill", 6, 2),
]


def run(*arguments):
    command = [os.environ["PROGRAM"], *map(str, arguments)]
    return subprocess.run(command, check=True, capture_output=True, text=True).stdout


def volume_options(left, right, blocks, records):
    return ["--left", left, "--right", right, "--blocks", blocks, "--records", records]


def search(volumes, depth):
    """Returns the options for the volumes that the report names, and its examples by heading."""
    report = run(*volumes, "search", "--depth", depth)
    assert f"\nDepth:  {depth}, " in report, report
    scope = re.match(r"Left: +(.*)\nRight: +(.*)\nFree: +(\d+) block.*, and (\d+) record", report)
    examples = re.findall(r"^  \d+\.\d+ (.*)\n((?:      .*\n)+)", report, re.MULTILINE)
    by_heading = {heading: [line[6:] for line in body.splitlines()] for heading, body in examples}
    assert f"\nFound:  {len(by_heading)} distinct" in report, report
    return volume_options(*scope.groups()), by_heading


def outcome(call, answer):
    if answer.startswith("error "):
        return "fails with " + answer.split()[1]
    if answer.startswith("wrote ") and int(answer.split()[1]) < int(call.split()[-1]):
        return "writes part"
    return "succeeds"


def check_heading(heading, last_line):
    call, left, right = re.fullmatch(r"(.*?)  +left: (.*) \| right: (.*)", last_line).groups()
    verb = call.split()[0]
    assert heading.split()[0] == {"append": "write", "cat": "read"}.get(verb, verb), heading

    left, right = outcome(call, left), outcome(call, right)
    if left != right:
        difference = f"left {left}, right {right}"
    elif left == "writes part":
        difference = "they write different parts"
    else:
        difference = "they tell different things"
    assert heading.endswith(f": {difference}"), (heading, last_line)


for left, right, blocks, records in COMPARISONS:
    volumes = volume_options(left, right, blocks, records)
    stated_volumes, examples = search(volumes, DEPTH)
    assert examples, volumes

    # On the volumes that the report names, each example replays to the lines that were printed.
    # Only its last call differs, in the way that its heading says.
    for heading, lines in examples.items():
        calls = [line.split("  ")[0] for line in lines]
        assert run(*stated_volumes, "replay", *calls).splitlines() == lines, lines
        assert [line for line in lines if " | " in line] == lines[-1:], lines
        check_heading(heading, lines[-1])

    # A shallower search finds just the examples that are short enough for it.
    for depth in range(1, DEPTH):
        short_enough = {heading: lines for heading, lines in examples.items() if len(lines) <= depth}
        assert search(volumes, depth)[1] == short_enough, (volumes, depth)

    assert search(volume_options(left, left, blocks, records), DEPTH)[1] == {}, left

# No two sides that have the same full rule are said to differ on a question about writes.
SETUPS = [
    f"{design},rename={rename},unlink={unlink}"
    for design in ["entries", "records"]
    for rename in ["replace", "files", "refuse"]
    for unlink in ["keep", "revoke", "refuse"]
]

for left, right, full in itertools.product(SETUPS, SETUPS, ["short", "spill", "refuse"]):
    report = run(*volume_options(f"{left},full={full}", f"{right},full={full}", 2, 3), "search", "--names", 2)
    assert not re.search(r"^\d+\. .* write ", report, re.MULTILINE), report
