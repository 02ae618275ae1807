#!/usr/bin/env python3
"""Runs each command that README.md shows, and compares what it prints."""
import pathlib
import re
import shutil
import subprocess
import textwrap

project = pathlib.Path(__file__).resolve().parent.parent
shutil.copytree(project / "examples", "examples")
readme = (project / "README.md").read_text(encoding="utf-8")
examples = re.findall(r"^    \$ (.*)\n((?:    .*\n)*)", readme, re.MULTILINE)
assert examples

for command, shown in examples:
    line = command.replace("out/auditor", '"$PROGRAM"')
    run = subprocess.run(line, shell=True, capture_output=True, text=True)
    assert run.stdout + run.stderr == textwrap.dedent(shown), (command, run)
