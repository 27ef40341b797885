#!/usr/bin/env python3
"""Checks that each example in README.md is a demo's whole code, and prints what it says."""

import re
import subprocess
import sys
from pathlib import Path

# The examples in README.md's order, and the lines that each has to print.
EXAMPLES = {
    "demo/counts.stet": ["(759250125, 0, 0, 759250125)", "0 1000 0"],
    "demo/mounted.stet": ["0 1000 0 true"],
    "demo/level.stet": ["(536870912, 536870912, -536870912, -536870912)", "-63 true"],
}


def problems_with(code, demo, want):
    # A demo is inside the package, so it imports it without a scope.
    _, below_heading = Path(demo).read_text().split("\n\n", 1)
    if code != below_heading.replace("import quaternion", "import robot/quaternion"):
        yield "isn't the same as that file"
    if re.findall(r"Console\.print.*  // (.*)", code) != want:
        yield f"doesn't say that it prints {want}"

    done = subprocess.run(["stet", "run", demo], capture_output=True, text=True)
    if done.returncode != 0 or done.stdout.splitlines() != want:
        yield f"printed:\n{done.stdout}{done.stderr}"


def main():
    blocks = re.findall(r"^```stet\n(.*?)^```", Path("README.md").read_text(), re.M | re.S)
    problems = [
        f"README.md's copy of {demo} {problem}"
        for code, (demo, want) in zip(blocks, EXAMPLES.items(), strict=True)
        for problem in problems_with(code, demo, want)
    ]

    if problems:
        sys.exit("\n".join(problems))


main()
