#!/usr/bin/env python3
# Runs the examples in README.md with the built program, $PROGRAM. They have to print what it shows.
import os
import pathlib
import re
import subprocess

readme = (pathlib.Path(__file__).resolve().parent.parent / "README.md").read_text()
session = "".join(re.findall(r"^```console\n(.*?)^```", readme, re.M | re.S))
steps = re.findall(r"^\$ (.*)\n((?:[^$].*\n)*)", session, re.M)
assert steps, "README.md has no example"

os.mkdir("path")
os.symlink(os.environ["PROGRAM"], "path/reloc")
os.environ["PATH"] = os.path.abspath("path") + os.pathsep + os.environ["PATH"]
for command, shown in steps:
    result = subprocess.run(command, shell=True, capture_output=True, text=True)
    assert (result.stdout, result.stderr) == (shown, ""), result
