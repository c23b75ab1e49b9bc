#!/usr/bin/env python3
# Checks the built program's reports as a reader would, from their text alone.
import itertools
import re

from program import RULES, depth_of, examples_of, run, volume_options, volumes_of

DEPTH = 7

# The two setups, and the free blocks and records.
COMPARISONS = [
    ("entries", "records", 4, 4),
    ("entries,rename=refuse,unlink=refuse,full=refuse", "records", 4, 4),
    ("entries,rename=files,unlink=revoke,full=spill", "records,full=refuse", 4, 4),
    ("records,full=spill", "entries,full=spill", 4, 4),
    ("records,unlink=revoke", "records,rename=refuse,unlink=refuse", 4, 4),
    ("entries,unlink=revoke", "entries", 4, 4),
    ("entries", "records", 1, 5),
    ("entries,full=refuse", "records,full=spill", 6, 2),
]


def search(volumes, depth):
    """Returns the options for the volumes that the report names, and its examples by heading."""
    report = run(*volumes, "search", "--depth", depth)
    assert depth_of(report) == depth, report
    examples = examples_of(report)
    by_heading = {example.heading: example for example in examples}
    assert len(by_heading) == len(examples), report
    return volumes_of(report), by_heading


def outcome(call, answer):
    if answer.startswith("error "):
        return "fails with " + answer.split()[1]
    if answer.startswith("wrote ") and int(answer.split()[1]) < int(call.split()[-1]):
        return "writes part"
    return "succeeds"


def check_heading(heading, last_line):
    call, left, right = re.fullmatch(r"(.*?)  +left: (.*) \| right: (.*)", last_line).groups()
    verb = call.split()[0]
    assert heading.split()[0] == {"append": "write", "cat": "read"}.get(verb, verb), heading

    left, right = outcome(call, left), outcome(call, right)
    if left != right:
        difference = f"left {left}, right {right}"
    elif left == "writes part":
        difference = "they write different parts"
    else:
        difference = "they tell different things"
    assert heading.endswith(f": {difference}"), (heading, last_line)


def check_replay(volumes, example):
    """The example replays to its own lines. Only its last call differs, as its heading says."""
    assert run(*volumes, "replay", *example.calls()).splitlines() == example.steps, example
    assert [step for step in example.steps if " | " in step] == example.steps[-1:], example
    check_heading(example.heading, example.steps[-1])


def check_examples_replay_and_are_shortest():
    for left, right, blocks, records in COMPARISONS:
        volumes = volume_options(left, right, blocks, records)
        stated_volumes, examples = search(volumes, DEPTH)
        assert examples, volumes
        for example in examples.values():
            check_replay(stated_volumes, example)

        # A shallower search finds just the examples that are short enough for it.
        for depth in range(1, DEPTH):
            short_enough = {heading: each for heading, each in examples.items() if len(each.steps) <= depth}
            assert search(volumes, depth)[1] == short_enough, (volumes, depth)

        # A setup never disagrees with itself.
        assert search(volume_options(left, left, blocks, records), DEPTH)[1] == {}, left


def check_one_full_rule_raises_no_question_about_writes():
    setups = [
        f"{design},rename={rename},unlink={unlink}"
        for design, rename, unlink in itertools.product(RULES["design"], RULES["rename"], RULES["unlink"])
    ]
    for left, right, full in itertools.product(setups, setups, RULES["full"]):
        volumes = volume_options(f"{left},full={full}", f"{right},full={full}", 2, 3)
        report = run(*volumes, "search", "--names", 2)
        assert not re.search(r"^\d+\. .* write ", report, re.MULTILINE), report


check_examples_replay_and_are_shortest()
check_one_full_rule_raises_no_question_about_writes()
