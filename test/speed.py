#!/usr/bin/env python3
"""Compares the processor time that the built program takes for some cuts, on whatever machine this is."""
import math
import os
import random
import resource
import subprocess
import tempfile


def seconds_so_far():
    return resource.getrusage(resource.RUSAGE_CHILDREN).ru_utime


def seconds(points, options):
    with tempfile.TemporaryDirectory(dir=".") as out:
        before = seconds_so_far()
        command = [os.environ["PROGRAM"], "cut", "demo/tusk.nrrd", points, "-o", out, *options.split()]
        subprocess.run(command, capture_output=True, check=True)
        return seconds_so_far() - before


def check_profile(points, options, radius, core):
    """Wide pictures with a profile should take about as long as the pictures alone and the core alone."""
    pictures = seconds(points, f"{options} --radius {radius}")
    measured = seconds(points, f"{options} --radius {core} --core {core}")
    both = seconds(points, f"{options} --radius {radius} --core {core}")
    times = both / (pictures + measured)
    assert times < 3, f"it took {times:.1f} times as long, with {options} --radius {radius} --core {core}"


subprocess.run([os.environ["PROGRAM"], "sample", "-o", "demo"], check=True)
check_profile("demo/core.txt", "--pixel 0.12 --every 1000", radius=150, core=3)

# Coils inside the sample, with radii that fall short of the bend's center, pass it, and reach the far side.
draw = random.Random(1)
for share in [0.5, 1.1, 1.3, 1.5, 1.8, 2.5]:
    bend, sweep, rise = draw.uniform(60, 130), draw.uniform(3, 6), draw.uniform(-10, 10)
    with open("coil.txt", "w") as coil:
        for angle in (sweep * i / 12 for i in range(13)):
            print(200 + bend * math.cos(angle), 160 + bend * math.sin(angle), 80 + rise * angle, file=coil)
    options = f"--pixel {bend / 700} --every 1000 --roll {draw.uniform(0, 360)}"
    check_profile("coil.txt", options, radius=share * bend, core=draw.uniform(0.01, 0.05) * bend)
