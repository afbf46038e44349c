#!/usr/bin/env python3
"""Compares the processor time that the built program takes for some cuts, on whatever machine this is."""
import math
import os
import random
import resource
import tempfile

from helpers import run, write_points


def seconds_so_far():
    return resource.getrusage(resource.RUSAGE_CHILDREN).ru_utime


def seconds(points, options):
    with tempfile.TemporaryDirectory(dir=".") as out:
        before = seconds_so_far()
        run(f"cut demo/tusk.nrrd {points} -o {os.path.basename(out)} {options}")
        return seconds_so_far() - before


def check_profile(points, options, radius, core_radius):
    """Wide pictures with a profile should take about as long as the pictures alone and the core alone."""
    pictures = seconds(points, f"{options} --radius {radius}")
    measured = seconds(points, f"{options} --radius {core_radius} --core {core_radius}")
    both = seconds(points, f"{options} --radius {radius} --core {core_radius}")
    times = both / (pictures + measured)
    assert times < 3, f"it took {times:.1f} times as long, with {options} --radius {radius} --core {core_radius}"


run("sample -o demo")
check_profile("demo/core.txt", "--pixel 0.12 --every 1000", radius=150, core_radius=3)

# Coils inside the sample, with radii that fall short of the bend's center, pass it, and reach the far side.
draw = random.Random(1)
for share in [0.5, 1.1, 1.3, 1.5, 1.8, 2.5]:
    bend, sweep, rise = draw.uniform(60, 130), draw.uniform(3, 6), draw.uniform(-10, 10)
    angles = [sweep * i / 12 for i in range(13)]
    write_points((200 + bend * math.cos(a), 160 + bend * math.sin(a), 80 + rise * a) for a in angles)
    options = f"--pixel {bend / 700} --every 1000 --roll {draw.uniform(0, 360)}"
    check_profile("points", options, radius=share * bend, core_radius=draw.uniform(0.01, 0.05) * bend)
