#!/usr/bin/env python3
"""Cuts a scan that's far larger than memory, and the longest path and the most points that are allowed."""
import filecmp
import os
import resource
import struct

from helpers import read_densities, run, write_points, write_scan

# The file is 64 GiB, and all zeros apart from its very last voxel.
write_scan("uint16", (8192, 4096, 1024), last_voxels=struct.pack("<H", 54321))

write_points([(100, 100, 100), (4000, 3000, 500), (8000, 200, 900)])
run("cut scan points -o curved -r 10 --every 300")

# A scan that's given as the points by mistake isn't read into memory either.
with open("not-points", "wb") as other:
    other.truncate(1 << 29)
mistake = run("cut scan not-points -o none -r 1", exit_code=1)
assert "too large to be a list of points" in mistake.stderr, mistake.stderr

peak_kilobytes = resource.getrusage(resource.RUSAGE_CHILDREN).ru_maxrss
assert peak_kilobytes < 100_000 + 5_000 * os.cpu_count(), peak_kilobytes

write_points([(8191, 4095, 1023), (8191, 4095, 1024)])
run("cut scan points -o corner -r 0.1")
assert str(read_densities("corner/section-01.nrrd")) == "[0.0, 0.0, None, 0.0, 54321.0, None, None, None, None]"

# The last of 1,048,576 columns still lands exactly on its voxel.
write_points([(8191 - 1048575, 4095, 1023), (8191, 4095, 1023)])
run("cut scan points -o longest -r 0.01")
columns = read_densities("longest/lengthwise.nrrd")
assert len(columns) == 1048576 and columns[-2:] == [0.0, 54321.0]

write_points([(8191 - 1048576, 4095, 1023), (8191, 4095, 1023)])
assert "pixels long" in run("cut scan points -o too-long -r 0.01", exit_code=1).stderr

# The largest file of points is nearly all double clicks, and gives the same files as its two ends.
first, last = f"{8191 - 1048575} 0 0\n", "8191 0 0\n"
slips = "8191 .001 0\n8191 0 .001\n"
pairs = ((64 << 20) - len(first + last)) // len(slips)
open("with-slips", "w").write(first + slips * pairs + last)
open("ends", "w").write(first + last)
clicked = run("cut scan with-slips -o clicked -r 0.01")
clean = run("cut scan ends -o clean -r 0.01")
assert clicked.stdout == f"{clean.stdout}double clicks: {2 * pairs} skipped, the first on line 2\n", clicked
names = sorted(os.listdir("clean"))
assert sorted(os.listdir("clicked")) == names == filecmp.cmpfiles("clean", "clicked", names, shallow=False)[0]
