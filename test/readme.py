#!/usr/bin/env python3
"""Runs README.md's examples with the built program, and compares what they print with the page."""
import re
import subprocess
from pathlib import Path

PROJECT = Path(__file__).resolve().parent.parent


def blocks(language):
    page = (PROJECT / "README.md").read_text()
    return re.findall(rf"^```{language}\n(.*?)^```", page, re.MULTILINE | re.DOTALL)


Path("tmp").mkdir()
Path("sample").symlink_to(PROJECT / "sample")

assert blocks("json") == [Path("sample/small.json").read_text()]
assert blocks("sh"), "found no examples"
for commands, shown in zip(blocks("sh"), blocks("text"), strict=True):
    script = commands.replace("stet build\n", "").replace("tmp/main", '"$PROGRAM"')
    printed = subprocess.check_output(["sh", "-ec", script], text=True)
    assert printed == shown, printed
