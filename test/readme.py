#!/usr/bin/env python3
"""Runs the example in README.md, and checks that each command prints what's shown there."""
import pathlib
import re
import shlex
import shutil

from helpers import qfe

project = pathlib.Path(__file__).resolve().parent.parent
shutil.copytree(project / "demo", "demo")
readme = (project / "README.md").read_text()

steps = re.findall(r"^    \$ \./qfe (.*)\n((?:\n*    [^$].*\n)*)", readme, re.M)
assert steps[0][0].startswith("import") and steps[-1][0] == "run", steps

for command, indented in steps:
    shown = re.sub(r"^    ", "", indented, flags=re.M)
    pattern = ".*".join(re.escape(part) for part in shown.split("...\n"))
    output = qfe(*shlex.split(command))
    assert re.fullmatch(pattern, output, re.S), f"{command} printed:\n{output}"
