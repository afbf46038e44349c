#!/usr/bin/env python3
"""Counts the sample's layers with the built program, as README.md does and at an ordinary size."""
import csv
import math

from helpers import read_densities, run


def cut(out, options, points="demo/core.txt"):
    """Cuts the sample, and returns the summary."""
    return run(f"cut demo/tusk.nrrd {points} -o {out} {options}", timeout=60).stdout


run("sample -o demo", timeout=60)
summary = cut("counted", "--radius 50 --core 3 --layers 3000")
assert summary == """\
579 mm of path, with 12 cross-sections
lengthwise: 580 by 101 pixels, 945 missing, 0 hatched
densities: 2034 is black and 30984 is white
profile: 580 clear, 0 missing, 0 hatched
layers: 13, from 144 to 567 mm
""", summary

# A stray click, 10 mm from the point before it, adds two layers and leaves every column clear.
points = open("demo/core.txt").read()
open("stray.txt", "w").write(points.replace("120.9 254.1 89.0\n", "120.9 254.1 89.0\n120.9 254.1 99\n"))
summary = cut("stray", "--radius 50 --core 3 --layers 3000", points="stray.txt")
assert "\nlayers: 15, " in summary and summary.endswith("\nsharp turns: 2, the first on line 6\n"), summary

summary = cut("smoothed", "--radius 50 --core 3 --smooth 2 --layers 1500")
assert summary.endswith("profile: 580 clear, 0 missing, 0 hatched\nlayers: 13, from 143 to 566 mm\n"), summary
columns = list(csv.DictReader(open("smoothed/profile.csv")))
for i, column in enumerate(columns):
    near = [int(other["density"]) for other in columns[max(i - 2, 0):i + 3]]
    assert int(column["smoothed"]) == math.floor(sum(near) / len(near) + 0.5), column

# This core has a radius of 20 pixels, and a section is saved at every 1,000th column.
summary = cut("fine", "--radius 10 --pixel 0.115 --every 115 --core 2.3 --layers 3000")
assert "profile: 5038 clear, 0 missing, 0 hatched\nlayers: 13, " in summary, summary
columns = list(csv.DictReader(open("fine/profile.csv")))
for number, column in enumerate(columns[::1000], 1):
    section = read_densities(f"fine/section-0{number}.nrrd")
    assert len(section) == 173 * 173
    core = [value for i, value in enumerate(section) if (i % 173 - 86) ** 2 + (i // 173 - 86) ** 2 <= 400]
    assert int(column["density"]) == round(sum(core) / len(core)), column
