#!/usr/bin/env python3
# Puts each survey's text together from what `search` prints for its pairs, compares that with what
# `survey` prints, and runs every Replay command. With --default, it does so for the default survey.
import itertools
import re
import shlex
import sys

from program import RULES, depth_of, examples_of, run, states_of, volumes_of

# The narrowed choices, the free blocks and records, and the other options.
DEFAULT = [({}, 4, 4, "")]
SURVEYS = [
    ({}, 3, 3, "--names 2 --depth 6"),
    ({}, 10, 7, "--names 4 --depth 4"),
    ({}, 1, 2, "--names 2 --depth 99"),
    ({"rename": ["files"], "unlink": ["keep", "revoke"]}, 6, 2, "--names 1 --without truncate"),
    ({}, 1, 1, "--names 1 --depth 99 --max-states 12"),
    ({"rename": ["replace"]}, 4, 4, "--names 2 --depth 99 --max-states 1200"),
]


def selections(rules_by_choice):
    return [f"{choice}={','.join(rules)}" for choice, rules in rules_by_choice.items()]


def sides(left, right):
    spelled = "{design},rename={rename},unlink={unlink},full={full}".format_map
    return f"--left {spelled(left)} --right {spelled(right)}"


def went_past(depth, report, options):
    """Returns whether a search went through more states than it takes to finish this depth."""
    scope = re.sub(r"--(depth|max-states) \d+", "", options)
    shallow = run("search", *volumes_of(report), *scope.split(), "--depth", depth)
    return states_of(report) > states_of(shallow)


def cut_short(reports):
    return [report for report in reports if "\nLimit:  " in report]


def section_examples(allowed, choice, searches, free):
    """Returns the text of each example, without its number."""
    sightings = {}
    for left, right, report in searches:
        for example in examples_of(report):
            sightings.setdefault(example.heading, []).append((example, left, right))

    stopped = cut_short(report for _, _, report in searches)
    examples = []
    for heading, seen in sightings.items():
        example, left, right = min(seen, key=lambda sighting: len(sighting[0].steps))
        if any(depth_of(report) < len(example.steps) - 1 for report in stopped):
            continue  # That search may have missed a shorter one.

        only = {}
        for other, rules in allowed.items():
            with_rules = [rule for rule in rules if any(setup[other] == rule for _, setup, _ in seen)]
            if other != choice and with_rules != rules:
                only[other] = with_rules

        text = f"{heading}\n" + "".join(f"      {step}\n" for step in example.steps)
        if only and any(depth_of(report) < len(example.steps) for report in stopped):
            text += "    Cut short before it could tell which rules this needs.\n"
        elif only:
            text += f"    Seen only with: {' '.join(selections(only))}\n"
        calls = [f"'{call}'" for call in example.calls()]
        text += f"    Replay: fsdiff replay {sides(left, right)} {free} {' '.join(calls)}\n"
        examples.append((len(calls), heading, text))
    return [text for _, _, text in sorted(examples)]


def expected_survey(allowed, free, options):
    setups = [dict(zip(allowed, rules)) for rules in itertools.product(*allowed.values())]
    questions = [(choice, *two) for choice in allowed for two in itertools.combinations(allowed[choice], 2)]
    body, reports, found = "", [], 0
    for number, (choice, earlier, later) in enumerate(questions, 1):
        pairs = [(setup, {**setup, choice: later}) for setup in setups if setup[choice] == earlier]
        searches = [(*pair, run(*f"search {sides(*pair)} {free} {options}".split())) for pair in pairs]
        examples = section_examples(allowed, choice, searches, free)
        numbered = "".join(f"\n  {number}.{at} {text}" for at, text in enumerate(examples, 1))
        body += f"\n{number}. {choice}: {earlier} or {later}\n" + (numbered or "\n  None found.\n")
        reports += [report for _, _, report in searches]
        found += len(examples)

    stopped = cut_short(reports)
    depth = min(map(depth_of, stopped)) if stopped else max(map(depth_of, reports))
    beyond = "No new state was left, so longer sequences show nothing more."
    if not all(beyond in report for report in reports):
        beyond = "Longer sequences weren't tried."
    if any(went_past(depth, report, options) for report in reports):
        beyond = "Only some longer sequences were tried."
    return "\n".join([
        f"Allow:  {' '.join(selections(allowed))}",
        *reports[0].splitlines()[2:6],
        f"Depth:  {depth}, over {len(reports)} pairs. {beyond}",
        *{report.splitlines()[7] for report in stopped},
        f"Found:  {found} distinct disagreements",
        body,
    ])


def check_replay_commands(survey):
    examples = examples_of(survey)
    assert examples, survey
    for example in examples:
        command = re.fullmatch(r"Replay: fsdiff (.*)", example.notes[-1])[1]
        assert run(*shlex.split(command)).splitlines() == example.steps, command


for narrowed, blocks, records, options in DEFAULT if "--default" in sys.argv else SURVEYS:
    free = f"--blocks {blocks} --records {records}"
    allow = [f"--allow={selection}" for selection in selections(narrowed)]
    survey = run("survey", *allow, *free.split(), *options.split())
    assert survey == expected_survey({**RULES, **narrowed}, free, options), survey
    check_replay_commands(survey)
