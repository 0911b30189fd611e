#!/usr/bin/env python3
# Runs the examples in README.md, in order. Each `sh` block has to succeed, and a `text` block has to
# be made of whole lines that the one before it printed.
import os
import re
import subprocess
from pathlib import Path

project = Path(__file__).resolve().parent.parent
os.symlink(project / "samples", "samples")
os.mkdir("tmp")
os.symlink(os.environ["PROGRAM"], "tmp/conjectures")

blocks = re.findall(r"```(sh|text)\n(.*?)```", (project / "README.md").read_text("utf-8"), re.S)
assert blocks, "README.md has no examples"
for kind, block in blocks:
    if kind == "sh":
        script = block.replace("stet build -o tmp/conjectures\n", "")
        ran = subprocess.run(["sh", "-ec", script], encoding="utf-8", capture_output=True)
        assert ran.returncode == 0, block + ran.stderr
    else:
        for line in block.splitlines():
            assert line in ran.stdout.splitlines(), f"this isn't printed: {line}"
