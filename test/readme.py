#!/usr/bin/env python3
"""Runs each command that README.md shows after a `$`, with $PROGRAM, and compares all its output."""
import os
import re
import subprocess
import textwrap
from pathlib import Path

PROJECT = Path(__file__).resolve().parent.parent

examples = re.findall(r"^    \$ (.+)\n((?:    .*\n|\n)+)", (PROJECT / "README.md").read_text(), re.M)
assert examples
for command, shown in examples:
    words = [os.environ["PROGRAM"] if word == "out/cliffs" else word for word in command.split()]
    output = subprocess.run(words, cwd=PROJECT, check=True, stdout=subprocess.PIPE, text=True).stdout
    assert output == textwrap.dedent(shown).rstrip("\n") + "\n", f"{command} printed:\n{output}"
