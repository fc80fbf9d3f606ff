#!/usr/bin/env python3
"""Runs the example in README.md, and expects the replies that it shows."""
import os
import pathlib
import re
import subprocess

from school import TOKEN, running_server

README = pathlib.Path(__file__).parent.parent / "README.md"


def without_dates(text):
    return re.sub(r"\d{4}-\d\d-\d\dT[\d:.]+Z", "a date", text)


example = README.read_text().split("\n## From a first mark to the next garment\n")[1]
lines = re.findall(r"^    (.*)", example.split("\n## ")[0], re.MULTILINE)
commands = [line.removeprefix("$ ") for line in lines if line.startswith("$ ")]
shown = [without_dates(line) for line in lines if not line.startswith("$ ")]
assert shown

with running_server():
    printed = subprocess.check_output(
        ["sh", "-c", "\n".join(commands)], env={**os.environ, "ADMIN_TOKEN": TOKEN}, text=True)
    assert without_dates(printed).splitlines() == shown, printed
