#!/usr/bin/env python3
# Runs the example in README.md as it's shown, with the built program in PROGRAM in place of a release.
import os
import pathlib
import re
import subprocess

project = pathlib.Path(__file__).resolve().parent.parent
readme = (project / "README.md").read_text()


def blocks(language):
    return re.findall(rf"^```{language}\n(.*?)^```", readme, re.MULTILINE | re.DOTALL)


build, *steps, stop = blocks("sh")
assert build.startswith("stet release"), build

# The stand-ins are stopped even if a step fails.
script = "\n".join(['cores() { "$PROGRAM" "$@"; }', f"stop() {{ {stop} }}", "trap stop EXIT", *steps])
environment = {**os.environ, "TMPDIR": os.getcwd()}
ran = subprocess.run(["sh", "-ec", script], cwd=project, env=environment, stdout=subprocess.PIPE, text=True, check=True)

assert blocks("text"), "the example shows no output"
for shown in blocks("text"):
    assert shown in ran.stdout, (shown, ran.stdout)
