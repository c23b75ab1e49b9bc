#!/usr/bin/env python3
# Puts each survey's text together from what `search` prints for its pairs, compares that with what
# `survey` prints, and runs every Replay command. With --default, it does so for the default survey.
import itertools
import os
import re
import shlex
import subprocess
import sys

EVERYTHING = {
    "design": ["entries", "records"],
    "rename": ["replace", "files", "refuse"],
    "unlink": ["keep", "revoke", "refuse"],
    "full": ["short", "spill", "refuse"],
}

# The narrowed choices, the free blocks and records, and the other options.
DEFAULT = [({}, 4, 4, "")]
SURVEYS = [
    ({}, 3, 3, "--names 2 --depth 6"),
    ({}, 10, 7, "--names 4 --depth 4"),
    ({}, 1, 2, "--names 2 --depth 99"),
    ({"rename": ["files"], "unlink": ["keep", "revoke"]}, 6, 2, "--names 1 --without truncate"),
    ({}, 1, 1, "--names 1 --depth 99 --max-states 12"),
    ({"rename": ["replace"]}, 4, 4, "--names 2 --depth 99 --max-states 1200"),
]


def run(*arguments):
    command = [os.environ["PROGRAM"], *arguments]
    return subprocess.run(command, check=True, capture_output=True, text=True).stdout


def selections(rules_by_choice):
    return [f"{choice}={','.join(rules)}" for choice, rules in rules_by_choice.items()]


def sides(left, right):
    spelled = "{design},rename={rename},unlink={unlink},full={full}".format_map
    return f"--left {spelled(left)} --right {spelled(right)}"


def depth_of(report):
    return int(re.search(r"Depth:  (\d+)", report)[1])


def states_of(report):
    return int(re.search(r"through ([\d,]+) state", report)[1].replace(",", ""))


def went_past(depth, report, free, options):
    """Returns whether a search went through more states than it takes to finish this depth."""
    left, right = re.match(r"Left: +(.*)\nRight: +(.*)", report).groups()
    scope = re.sub(r"--(depth|max-states) \d+", "", options)
    shallow = run(*f"search --left {left} --right {right} {free} {scope} --depth {depth}".split())
    return states_of(report) > states_of(shallow)


def cut_short(reports):
    return [report for report in reports if "\nLimit:  " in report]


def section_examples(allowed, choice, searches, free):
    """Returns the text of each example, without its number."""
    sightings = {}
    for left, right, report in searches:
        for heading, steps in re.findall(r"^  \d+\.\d+ (.*)\n((?:      .*\n)+)", report, re.MULTILINE):
            sightings.setdefault(heading, []).append((steps, left, right))

    stopped = cut_short(report for _, _, report in searches)
    examples = []
    for heading, seen in sightings.items():
        steps, left, right = min(seen, key=lambda sighting: sighting[0].count("\n"))
        if any(depth_of(report) < steps.count("\n") - 1 for report in stopped):
            continue  # That search may have missed a shorter one.

        only = {}
        for other, rules in allowed.items():
            with_rules = [rule for rule in rules if any(setup[other] == rule for _, setup, _ in seen)]
            if other != choice and with_rules != rules:
                only[other] = with_rules

        text = f"{heading}\n{steps}"
        if only and any(depth_of(report) < steps.count("\n") for report in stopped):
            text += "    Cut short before it could tell which rules this needs.\n"
        elif only:
            text += f"    Seen only with: {' '.join(selections(only))}\n"
        calls = [f"'{line.strip().split('  ')[0]}'" for line in steps.splitlines()]
        text += f"    Replay: fsdiff replay {sides(left, right)} {free} {' '.join(calls)}\n"
        examples.append((len(calls), heading, text))
    return [text for _, _, text in sorted(examples)]


def expected_survey(allowed, free, options):
    setups = [dict(zip(allowed, rules)) for rules in itertools.product(*allowed.values())]
    questions = [(choice, *two) for choice in allowed for two in itertools.combinations(allowed[choice], 2)]
    body, reports, found = "", [], 0
    for number, (choice, earlier, later) in enumerate(questions, 1):
        pairs = [(setup, {**setup, choice: later}) for setup in setups if setup[choice] == earlier]
        searches = [(*pair, run(*f"search {sides(*pair)} {free} {options}".split())) for pair in pairs]
        examples = section_examples(allowed, choice, searches, free)
        numbered = "".join(f"\n  {number}.{at} {text}" for at, text in enumerate(examples, 1))
        body += f"\n{number}. {choice}: {earlier} or {later}\n" + (numbered or "\n  None found.\n")
        reports += [report for _, _, report in searches]
        found += len(examples)

    stopped = cut_short(reports)
    depth = min(map(depth_of, stopped)) if stopped else max(map(depth_of, reports))
    beyond = "No new state was left, so longer sequences show nothing more."
    if not all(beyond in report for report in reports):
        beyond = "Longer sequences weren't tried."
    if any(went_past(depth, report, free, options) for report in reports):
        beyond = "Only some longer sequences were tried."
    return "\n".join([
        f"Allow:  {' '.join(selections(allowed))}",
        *reports[0].splitlines()[2:6],
        f"Depth:  {depth}, over {len(reports)} pairs. {beyond}",
        *{report.splitlines()[7] for report in stopped},
        f"Found:  {found} distinct disagreements",
        body,
    ])


for narrowed, blocks, records, options in DEFAULT if "--default" in sys.argv else SURVEYS:
    free = f"--blocks {blocks} --records {records}"
    allow = [f"--allow={selection}" for selection in selections(narrowed)]
    survey = run("survey", *allow, *free.split(), *options.split())
    assert survey == expected_survey({**EVERYTHING, **narrowed}, free, options), survey

    replays = re.findall(r"((?:^      .*\n)+)(?:    (?:Seen|Cut).*\n)?    Replay: fsdiff (.*)", survey, re.MULTILINE)
    assert replays and f"\nFound:  {len(replays)} distinct" in survey, survey
    for steps, command in replays:
        assert run(*shlex.split(command)).splitlines() == [line[6:] for line in steps.splitlines()], command
