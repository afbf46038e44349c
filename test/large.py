#!/usr/bin/env python3
"""Cuts a scan that's far larger than memory, and the longest path and the most points that are allowed."""
import filecmp
import os
import resource
import struct
import subprocess

WIDTH, HEIGHT, DEPTH = 8192, 4096, 1024


def cut(points, out, options):
    open("core", "w").write(points)
    command = [os.environ["PROGRAM"], "cut", "scan", "core", "-o", out, *options.split()]
    return subprocess.run(command, capture_output=True, text=True)


def densities(path):
    floats = open(path, "rb").read().split(b"\n\n", 1)[1]
    return [value for (value,) in struct.iter_unpack("<f", floats)]


# The file is 64 GiB, but takes no room: it's one hole, apart from its very last voxel.
with open("scan", "wb") as scan:
    scan.write(f"NRRD0004\ntype: uint16\ndimension: 3\nsizes: {WIDTH} {HEIGHT} {DEPTH}\n".encode())
    scan.write(b"spacings: 0.1 0.1 0.1\nendian: little\nencoding: raw\n\n")
    scan.seek(2 * WIDTH * HEIGHT * DEPTH - 2, os.SEEK_CUR)
    scan.write(struct.pack("<H", 54321))

assert cut("100 100 100\n4000 3000 500\n8000 200 900", "curved", "-r 10 --every 300").returncode == 0

# A scan that's given as the points by mistake isn't read into memory either.
with open("not-points", "wb") as other:
    other.truncate(1 << 29)
mistake = subprocess.run([os.environ["PROGRAM"], *"cut scan not-points -o none -r 1".split()], capture_output=True)
assert mistake.returncode == 1 and b"too large to be a list of points" in mistake.stderr, mistake.stderr

peak_kilobytes = resource.getrusage(resource.RUSAGE_CHILDREN).ru_maxrss
assert peak_kilobytes < 100_000 + 5_000 * os.cpu_count(), peak_kilobytes

assert cut("8191 4095 1023\n8191 4095 1024", "corner", "-r 0.1").returncode == 0
assert str(densities("corner/section-01.nrrd")) == "[0.0, 0.0, nan, 0.0, 54321.0, nan, nan, nan, nan]"

# The last of 1,048,576 columns still lands exactly on its voxel.
longest = cut(f"{8191 - 1048575} 4095 1023\n8191 4095 1023", "longest", "-r 0.01")
assert longest.returncode == 0, longest.stderr
columns = densities("longest/lengthwise.nrrd")
assert len(columns) == 1048576 and columns[-2:] == [0.0, 54321.0]

too_long = cut(f"{8191 - 1048576} 4095 1023\n8191 4095 1023", "too-long", "-r 0.01")
assert too_long.returncode == 1 and "pixels long" in too_long.stderr

# The largest file of points is nearly all double clicks, and gives the same files as its two ends.
ends = [f"{8191 - 1048575} 0 0\n", "8191 0 0\n"]
slips = "8191 .001 0\n8191 0 .001\n"
pairs = ((64 << 20) - len("".join(ends))) // len(slips)
clicked = cut(ends[0] + slips * pairs + ends[1], "clicked", "-r 0.01")
clean = cut("".join(ends), "clean", "-r 0.01")
assert clicked.stdout == f"{clean.stdout}double clicks: {2 * pairs} skipped, the first on line 2\n", clicked
names = sorted(os.listdir("clean"))
assert sorted(os.listdir("clicked")) == names == filecmp.cmpfiles("clean", "clicked", names, shallow=False)[0]
