#!/usr/bin/env python3
"""Runs each map that README.md shows, and checks that it prints the next block on that page."""
import os
import pathlib
import re
import subprocess
import textwrap

PROJECT = pathlib.Path(__file__).resolve().parent.parent

os.mkdir("tmp")
os.symlink(os.environ["PROGRAM"], "tmp/dotmap")
os.symlink(PROJECT / "example", "example")

page = (PROJECT / "README.md").read_text(encoding="utf-8")
blocks = [textwrap.dedent(block) for block in re.findall(r"(?:^    .*\n)+", page, re.MULTILINE)]
maps = 0
for block, shown in zip(blocks, blocks[1:]):
    command = block.removeprefix("stet build -o tmp/dotmap\n")
    if command.startswith("tmp/dotmap "):
        done = subprocess.run(command, shell=True, capture_output=True, encoding="utf-8")
        assert (done.returncode, done.stdout, done.stderr) == (0, shown, ""), done
        maps += 1
assert maps == page.count("    tmp/dotmap ") > 0
