#!/usr/bin/env python3
"""Runs README.md's first example with the built program, $PROGRAM, and compares what it prints."""
import os
import pathlib
import re
import subprocess
import time

readme = (pathlib.Path(__file__).resolve().parent.parent / "README.md").read_text()


def blocks(language):
    return "".join(re.findall(rf"^```{language}\n(.*?)^```", readme, re.DOTALL | re.MULTILINE))


def without_times(text):
    return re.sub(r"\d{4}-\d\d-\d\d|\d\d:\d\d:\d\d|\b[A-Z]\w\w \d\d? [A-Z]\w\w\b", "WHEN", text)


# The example has to begin and end on the same day.
until_midnight = -time.time() % 86400
if until_midnight < 30:
    time.sleep(until_midnight + 1)

os.mkdir("commands")
os.symlink(os.path.abspath(os.environ["PROGRAM"]), "commands/nevercame")
os.environ["PATH"] = os.path.abspath("commands") + ":" + os.environ["PATH"]
result = subprocess.run(["sh", "-c", blocks("sh")], capture_output=True, text=True)
assert result.returncode == 0 and result.stderr == "", result
assert "1 MISSING" in result.stdout, result.stdout
assert without_times(result.stdout) == without_times(blocks("text")), result.stdout
