#!/usr/bin/env python3
"""Runs each command in README.md as it's shown, and finds the lines that it quotes in the guide."""
import os
import re
import subprocess
import textwrap
from pathlib import Path

PROJECT = Path(__file__).absolute().parent.parent

if __name__ == "__main__":
    for folder in "examples", "tables":
        Path(folder).symlink_to(PROJECT / folder)
    Path("tmp").mkdir()
    Path("tmp/main").symlink_to(os.environ["PROGRAM"])

    commands = quotes = 0
    for indented in re.findall(r"(?<=\n\n)(?: {4}.*\n+)+", (PROJECT / "README.md").read_text()):
        block = textwrap.dedent(indented).strip().removeprefix("stet build\n")
        if block.startswith("tmp/main "):
            run = subprocess.run(block, shell=True, capture_output=True, text=True)
            assert run.returncode == 0 and not run.stderr, f"{block}\n{run.stderr}"
            guide = Path(re.search(r" (?:-o|--out) (\S+)", block)[1], "guide.txt").read_text()
            commands += 1
        elif block.endswith("."):  # Only a quote from the guide is in sentences.
            assert f"\n{block}\n" in guide, f"the guide doesn't say:\n{block}"
            quotes += 1
    assert commands and quotes, "no examples were found"
