#!/usr/bin/env python3
"""Runs README.md's bash examples against the built server, and expects the reports that it shows."""
import pathlib
import re
import subprocess
import sys

sys.dont_write_bytecode = True
from converter import ADDRESS, running

readme = (pathlib.Path(__file__).parent.parent / "README.md").read_text()
examples = re.findall(r"```bash\n(.*?)```\n\n(?:```text\n(.*?)```)?", readme, re.DOTALL)
assert any(report for _, report in examples)

with running():
    for commands, report in examples:
        commands = commands.replace("/dev/tcp/127.0.0.1/9000", "/dev/tcp/%s/%d" % ADDRESS)
        printed = subprocess.check_output(["bash", "-ec", commands], text=True, timeout=60)
        assert printed == report, printed
