#!/usr/bin/env python3
"""Compares the processor time that the built program takes for some cuts, on whatever machine this is."""
import os
import resource
import subprocess
import tempfile


def seconds_so_far():
    return resource.getrusage(resource.RUSAGE_CHILDREN).ru_utime


def seconds(points, options):
    with tempfile.TemporaryDirectory(dir=".") as out:
        before = seconds_so_far()
        command = [os.environ["PROGRAM"], "cut", "demo/tusk.nrrd", points, "-o", out, *options.split()]
        subprocess.run(command, capture_output=True, check=True)
        return seconds_so_far() - before


def check_profile(points, options, radius, core):
    """Wide pictures with a profile should take about as long as the pictures alone and the core alone."""
    pictures = seconds(points, f"{options} --radius {radius}")
    measured = seconds(points, f"{options} --radius {core} --core {core}")
    both = seconds(points, f"{options} --radius {radius} --core {core}")
    times = both / (pictures + measured)
    assert times < 3, f"it took {times:.1f} times as long, with {options} --radius {radius} --core {core}"


subprocess.run([os.environ["PROGRAM"], "sample", "-o", "demo"], check=True)
check_profile("demo/core.txt", "--pixel 0.12 --every 1000", radius=150, core=3)
