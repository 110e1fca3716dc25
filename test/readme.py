#!/usr/bin/env python3
"""Runs each `$ command` in README.md with $PROGRAM, and expects the output that's shown below it."""
import os
import re
import shutil
import subprocess
from pathlib import Path

PROJECT = Path(__file__).resolve().parent.parent
EXAMPLE = re.compile(r"^    \$ (.*)\n((?:\n*    (?!\$).*\n)*)", re.MULTILINE)

shutil.copytree(PROJECT / "example", "example")
os.mkdir("tmp")
examples = EXAMPLE.findall((PROJECT / "README.md").read_text("utf-8"))
assert examples
for command, shown in examples:
    run = subprocess.run(command.replace("tmp/main", '"$PROGRAM"'), shell=True, capture_output=True, text=True)
    assert (run.returncode, run.stdout, run.stderr) == (0, re.sub("(?m)^    ", "", shown), ""), run
