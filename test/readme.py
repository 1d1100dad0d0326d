#!/usr/bin/env python3
# Follows README.md with the built program. It saves each plan under the name in its first line, runs
# each command that follows a "$", and checks that it prints what's shown.
import os
import pathlib
import re
import subprocess

PROJECT = pathlib.Path(__file__).resolve().parent.parent


def run(command):
    ran = subprocess.run(
        command, shell=True, stdout=subprocess.PIPE, stderr=subprocess.STDOUT, encoding="utf-8"
    )
    assert ran.returncode == 0, f"{command}: {ran.stdout}"
    return ran.stdout


os.mkdir("tmp")
os.symlink(os.environ["PROGRAM"], "tmp/main")
os.symlink(PROJECT / "examples", "examples")

for block in (PROJECT / "README.md").read_text(encoding="utf-8").split("```\n")[1::2]:
    if named := re.match(r"# (\S+)\n", block):
        pathlib.Path(named[1]).write_text(block, encoding="utf-8")
        continue

    assert block.startswith("$ "), block
    for command, shown in re.findall(r"\$ (.*)\n((?:[^$].*\n)*)", block):
        assert run(command) == shown, command

# What it says in words about the flowers.
assert "44 long, or 1 repeat + 8" in pathlib.Path("flowers.svg").read_text(encoding="utf-8")
flowers = pathlib.Path("flowers.txt")
flowers.write_text(flowers.read_text().replace("band ", "gap 18\nband "))
assert run("tmp/main flowers.txt -o flowers.svg") == ""
