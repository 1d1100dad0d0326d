#!/usr/bin/env python3
# Saves pages with the built program on a real disk. Then reads them with a real XML parser, and
# checks that they add up to the one-sheet chart.
import collections
import os
import pathlib
import re
import subprocess
import xml.etree.ElementTree as xml

PROJECT = pathlib.Path(__file__).resolve().parent.parent
SQUARE = 12


def run(plan, *args, stdout=subprocess.PIPE, cwd=None):
    command = [os.environ["PROGRAM"], *args]
    return subprocess.run(
        command, input=plan, stdout=stdout, stderr=subprocess.PIPE, cwd=cwd, encoding="utf-8"
    )


def symbols(svg, left=0, top=0):
    return [
        (left + int(use.get("x")) // SQUARE, top + int(use.get("y")) // SQUARE, use.get("href"))
        for use in xml.fromstring(svg).find(".//*[@id='stitches']")
    ]


def check(folder, plan, size):
    saved = run(plan, "--pages", folder, "--page-size", size)
    assert saved.returncode == 0, saved.stderr
    *lines, last = saved.stdout.splitlines()
    names = [f"page-{number:03}.svg" for number in range(1, len(lines) + 1)]
    assert sorted(os.listdir(folder)) == ["cover.svg", *names], folder
    xml.parse(f"{folder}/cover.svg")

    def tally(stitches):
        counts = collections.Counter(int(symbol[2:]) for _, _, symbol in stitches)
        letters = re.findall(r"^thread (.)", plan, re.MULTILINE)
        return ", ".join(f"{letters[id]} {counts[id]}" for id in sorted(counts))

    joined = []
    for name, line in zip(names, lines):
        left, top = (int(first) - 1 for first in re.findall(r"(\d+)-", line))
        shown = symbols(pathlib.Path(folder, name).read_bytes(), max(left - 3, 0), max(top - 3, 0))
        owned = [(x, y, symbol) for x, y, symbol in shown if x >= left and y >= top]
        assert line.endswith(f": {tally(owned)}"), f"{folder}: {line}"
        joined += owned
    assert sorted(joined) == sorted(symbols(run(plan).stdout)), f"{folder}: not the chart"
    assert last.endswith(f": {tally(joined)}"), f"{folder}: {last}"
    return len(lines)


def plain(verse, rows):
    return f"verse {verse}\ncloth 65535 x 65535\nthread g green\ngap 0\nband\n" + " g\n" * rows


for path in sorted((PROJECT / "examples").glob("*.txt")):
    for size in ["60x80", "10x10", "17x23", "100x100"]:
        check(f"{path.stem}-{size}", path.read_text(encoding="utf-8"), size)

assert check("most", plain("9988 x 1", 1), "10x10") == 999
assert check("widest", plain("65533 x 1", 1), "100x100") == 656

refused = run(plain("65415 x 65415", 60), "--pages", "largest")
assert refused.returncode == 2 and "999" in refused.stderr and not os.path.exists("largest")

os.mkdir("current")
saved = run(plain("3 x 1", 1), "--pages", ".", cwd="current")
assert saved.returncode == 0 and "cd ." in saved.stderr
assert sorted(os.listdir("current")) == ["cover.svg", "page-001.svg"]

reader, writer = os.pipe()
os.close(reader)
unlisted = run(plain("3 x 1", 1), "--pages", "unlisted", stdout=writer)
assert unlisted.returncode == 3 and "the pages were saved" in unlisted.stderr
assert sorted(os.listdir("unlisted")) == ["cover.svg", "page-001.svg"]

# A shared folder keeps its group and its setgid and sticky bits, by whatever name it's given. Only
# root, or a member of a second group, can try a group that a new folder wouldn't get anyway.
os.umask(0o002)
group = max([100] if os.geteuid() == 0 else [os.getegid(), *os.getgroups()])
os.symlink("linked", "link")
for folder, name, mode in [
    ("shared", "shared", 0o2770),
    ("linked", "link", 0o3777),
    ("n" * 238, "n" * 238 + "/", 0o1750),
]:
    os.mkdir(folder)
    os.chown(folder, -1, group)
    os.chmod(folder, mode)
    saved = run(plain("3 x 1", 1), "--pages", name)
    assert saved.returncode == 0 and saved.stderr == "", saved.stderr
    kept = os.stat(folder)
    assert (kept.st_gid, kept.st_mode & 0o7777) == (group, mode & ~0o002), folder
assert os.stat("shared/page-001.svg").st_gid == group
