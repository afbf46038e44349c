#!/usr/bin/env python3
"""Tests the output and exit codes of the built program."""
from helpers import run, write_points, write_scan

write_scan("uint8", (2, 2, 2), b"abcdefgh", spacing=1)
write_points([(0, 0, 0), (1, 1, 1)])
run("cut scan points -o out --radius 2 --every 1")
assert b"sizes: 5 5" in open("out/section-02.nrrd", "rb").read()

assert "out: it already exists" in run("cut scan points -o out --radius 2 --every 1", exit_code=1).stderr
assert "no such file or folder" in run("cut missing points -o other --radius 2 --every 1", exit_code=1).stderr

run("cut scan points -o other", exit_code=2)
assert "usage" in run("--help").stdout
