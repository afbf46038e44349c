#!/usr/bin/env python3
"""Counts the bytes that the built program reads, which is where a cut of a large scan spends its time."""
import math
import os
import random
import sys
import tempfile

from helpers import run, write_points, write_scan

if not os.path.exists("/proc/self/io"):
    open(os.environ["SKIP_FILE"], "w").write("this system doesn't count the bytes that are read")
    sys.exit()


def read_so_far():
    """This takes in the programs that have been run."""
    return int(dict(line.split(": ") for line in open("/proc/self/io"))["rchar"])


def bytes_read(points, options):
    write_points(points)
    with tempfile.TemporaryDirectory(dir=".") as out:
        before = read_so_far()
        run(f"cut scan points -o {os.path.basename(out)} {options}")
        return read_so_far() - before


# Along x, sections that are 6 mm apart already go through every brick, so closer ones need no more.
write_scan("uint16", (6000, 100, 100))
along_x = [(0, 50, 50), (5999, 50, 50)]
close, apart = (bytes_read(along_x, f"--radius 4 --pixel 1 --every {gap}") for gap in (1, 6))
assert close < 2 * apart, f"{close / apart:.1f} times as much was read"

# A brick's rows are read with the gaps between them, so 94 bricks that didn't share would read it all 94 times.
assert close < 25 * os.path.getsize("scan"), f"the scan was read {close / os.path.getsize('scan'):.0f} times over"

# No brick is thinner than 1.6 mm, so the same goes for that distance however the tusk lies and bends.
write_scan("uint16", (700, 700, 700))
draw = random.Random(1)
for heading in [(1, 0, 0), (0, -1, 0), (0, 0, 1)] + [[draw.gauss(0, 1) for _ in range(3)] for _ in range(9)]:
    half = [250 * part / math.hypot(*heading) for part in heading]
    bend = draw.choice([0, 40])
    points = [[350 + side * part + draw.uniform(-bend, bend) for part in half] for side in (-1, 0, 1)]
    options = f"--radius 5 --pixel {draw.choice([0.08, 0.1, 0.2, 0.4])} --roll {draw.uniform(0, 360)}"
    close, apart = (bytes_read(points, f"{options} --every {gap}") for gap in (0.4, 1.6))
    assert close < 2 * apart, f"{close / apart:.1f} times as much was read, with {options} along {points}"
