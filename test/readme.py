#!/usr/bin/env python3
"""Runs each `$` line of README.md in turn, and compares what it prints with the lines under it."""
import os
import pathlib
import re
import shutil
import subprocess
import textwrap

project = pathlib.Path(__file__).resolve().parent.parent
shutil.copytree(project / "examples", "examples")
os.mkdir("tmp")
os.symlink(os.environ["PROGRAM"], "tmp/fittings")

readme = (project / "README.md").read_text()
examples = re.findall(r"^    \$ (.*)\n((?:    (?!\$).*\n|\n)*)", readme, re.MULTILINE)
assert examples, "README.md has no examples"
for command, shown in examples:
    printed = subprocess.getoutput(command)
    assert printed == textwrap.dedent(shown).rstrip(), f"{command}\n{printed}"
