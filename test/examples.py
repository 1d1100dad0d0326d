#!/usr/bin/env python3
# Charts each example, and the plan in README.md, with the built program. Then reads each chart with
# a real XML parser and checks the rules on it.
import collections
import os
import pathlib
import subprocess
import xml.etree.ElementTree as xml

PROJECT = pathlib.Path(__file__).resolve().parent.parent
SQUARE = 12


def check(name, plan):
    svg = subprocess.run(
        [os.environ["PROGRAM"]], input=plan, stdout=subprocess.PIPE, check=True
    ).stdout
    parts = {element.get("id"): element for element in xml.fromstring(svg).iter()}
    chart = {
        (int(use.get("x")) // SQUARE, int(use.get("y")) // SQUARE): use.get("href")
        for use in parts["stitches"]
    }
    assert len(chart) == len(parts["stitches"]) > 0, f"{name}: a square has two symbols"
    assert all(symbol[1:] in parts for symbol in chart.values()), f"{name}: undefined symbol"

    far_x = max(x for x, _ in chart) + min(x for x, _ in chart)
    far_y = max(y for _, y in chart) + min(y for _, y in chart)
    left, top, width, height = (
        int(parts["verse"].get(side)) // SQUARE for side in ("x", "y", "width", "height")
    )
    for (x, y), symbol in chart.items():
        where = f"{name} at {x}, {y}"
        assert chart.get((far_x - x, y)) == chart.get((x, far_y - y)) == symbol, f"{where}: mirror"
        assert not (left <= x < left + width and top <= y < top + height), f"{where}: on the verse"
        # None of these plans has a free dot, so its frame shouldn't either.
        nearby = sum((x + dx, y + dy) in chart for dx in (-1, 0, 1) for dy in (-1, 0, 1))
        assert nearby > 1, f"{where}: isolated"

    key = list(parts["key"])
    totals = {
        entry.get("href"): int(count.text.split()[0].replace(",", ""))
        for entry, count in zip(key, key[1:])
        if entry.get("href")
    }
    assert totals == collections.Counter(chart.values()), f"{name}: totals"


examples = sorted((PROJECT / "examples").glob("*.txt"))
assert examples
for path in examples:
    check(path.name, path.read_bytes())
check("README.md", (PROJECT / "README.md").read_bytes().split(b"```")[1])
