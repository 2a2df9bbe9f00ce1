#!/usr/bin/env python3
"""Checks that each example in README.md prints what's shown, with the built program, $PROGRAM."""
import os
import re
import subprocess
import sys
from pathlib import Path

PROJECT = Path(__file__).resolve().parent.parent

os.symlink(PROJECT / "examples", "examples")
os.mkdir("out")
os.symlink(os.environ["PROGRAM"], "out/reorder")

readme = (PROJECT / "README.md").read_text(encoding="utf-8")
blocks = re.findall(r"^```console\n(.*?)^```", readme, re.MULTILINE | re.DOTALL)
examples = [example for block in blocks for example in re.split(r"(?m)^\$ ", block)[1:]]
assert examples, "README.md has no examples"
for example in examples:
    command, _, shown = example.partition("\n")
    printed = subprocess.check_output(command, shell=True).decode()
    if printed != shown:
        sys.exit(f"{command}: README.md shows\n{shown}\nbut it printed\n{printed}")
