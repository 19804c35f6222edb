#!/usr/bin/env python3
"""Runs the example in README.md with the built program, $PROGRAM, and compares what it prints."""
import difflib
import os
import pathlib
import re
import subprocess

project = pathlib.Path(__file__).resolve().parent.parent
readme = (project / "README.md").read_text().replace("2525", os.environ["PORT"])
os.symlink(project / "sample", "sample")
os.mkdir("out")
os.symlink(os.environ["PROGRAM"], "out/notices")

# The example is each indented block that starts with a prompt.
blocks = re.findall(r"^    \$ .*\n(?:\n?    .*\n)*", readme, re.MULTILINE)
lines = [line.removeprefix("    ") for line in "".join(blocks).splitlines()]
commands = [line.removeprefix("$ ") for line in lines if line.startswith("$ ")]
shown = [line for line in lines if not line.startswith("$ ")]
assert commands and shown

[start_relay] = re.findall(r"^    (python3 sample/relay.py .*)", readme, re.MULTILINE)
with subprocess.Popen(start_relay.split(), stdout=subprocess.PIPE, text=True) as relay:
    try:
        assert relay.stdout.readline().startswith("Listening")
        script = "\n".join(["exec 2>&1", *commands])
        printed = subprocess.run(["sh", "-c", script], stdout=subprocess.PIPE, text=True, timeout=120)
    finally:
        relay.terminate()
    mail = relay.stdout.read()

differences = list(difflib.unified_diff(shown, printed.stdout.splitlines(), "shown", "printed"))
assert not differences, "\n".join(differences)
assert mail.count("\nSubject: ") == sum(line.endswith(": sent") for line in shown), mail
