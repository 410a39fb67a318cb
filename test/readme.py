#!/usr/bin/env python3
# Runs README.md's session with the built program, $PROGRAM, in the empty folder that it starts in.
# Each command has to print just what's shown below it.
import pathlib
import re
import subprocess

readme = (pathlib.Path(__file__).parent.parent / "README.md").read_text()
session = "".join(re.findall(r"^```console\n(.*?)^```", readme, re.MULTILINE | re.DOTALL))
steps = re.split(r"^\$ ", session, flags=re.MULTILINE)[1:]
assert steps, "README.md has no session"

for step in steps:
    command, _, shown = step.partition("\n")
    script = 'holds() { "$PROGRAM" "$@"; }; ' + command
    done = subprocess.run(["sh", "-c", script], capture_output=True, text=True)
    assert done.stdout + done.stderr == shown, (command, done.stdout, done.stderr)
    assert done.returncode == (1 if "refused:" in shown else 0), (command, done.returncode)
