# How the scripts run the built program, $PROGRAM, and read what it prints.
import os
import re
import subprocess
from typing import NamedTuple

RULES = {
    "design": ["entries", "records"],
    "rename": ["replace", "files", "refuse"],
    "unlink": ["keep", "revoke", "refuse"],
    "full": ["short", "spill", "refuse"],
}


class Example(NamedTuple):
    heading: str
    steps: list  # a line for each call, as `replay` prints it
    notes: list  # the lines that a survey adds below the steps

    def calls(self):
        return [step.split("  ")[0] for step in self.steps]


def run(*arguments):
    command = [os.environ["PROGRAM"], *map(str, arguments)]
    return subprocess.run(command, check=True, capture_output=True, text=True).stdout


def volume_options(left, right, blocks, records):
    return ["--left", left, "--right", right, "--blocks", blocks, "--records", records]


def volumes_of(report):
    """Returns the options for the volumes that a search's report names."""
    header = re.match(r"Left: +(.*)\nRight: +(.*)\nFree: +(\d+) block.*, and (\d+) record", report)
    return volume_options(*header.groups())


def depth_of(report):
    return int(re.search(r"\nDepth:  (\d+), ", report)[1])


def states_of(report):
    return int(re.search(r"through ([\d,]+) state", report)[1].replace(",", ""))


def examples_of(report):
    """Returns a search's or a survey's examples, and checks that its Found line counts them."""
    found = re.findall(r"^  \d+\.\d+ (.*)\n((?: {6}.*\n)+)((?: {4}\S.*\n)*)", report, re.MULTILINE)
    assert f"\nFound:  {len(found)} distinct" in report, report
    return [
        Example(heading, [line[6:] for line in steps.splitlines()], [line[4:] for line in notes.splitlines()])
        for heading, steps, notes in found
    ]
