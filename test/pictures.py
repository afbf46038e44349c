#!/usr/bin/env python3
"""Cuts a scan of noise with the built program, and decodes its pictures with Python's own zlib."""
import random
import struct
import zlib

from helpers import read_densities, run, write_points, write_scan

SIZE = 160
MISSING = bytes([38, 70, 120])


def read_png(path):
    """Returns the rows of RGB bytes, after checking each checksum."""
    data = open(path, "rb").read()
    assert data[:8] == b"\x89PNG\r\n\x1a\n"
    at, chunks = 8, {}
    while at < len(data):
        size, kind = struct.unpack_from(">I4s", data, at)
        body = data[at + 8 : at + 8 + size]
        assert struct.unpack_from(">I", data, at + 8 + size)[0] == zlib.crc32(kind + body)
        chunks[kind] = chunks.get(kind, b"") + body
        at += size + 12
    assert list(chunks) == [b"IHDR", b"IDAT", b"IEND"]
    width, height, *rest = struct.unpack(">IIBBBBB", chunks[b"IHDR"])
    pixels, stride = zlib.decompress(chunks[b"IDAT"]), 1 + 3 * width
    assert rest == [8, 2, 0, 0, 0] and pixels[::stride] == bytes(height)
    assert len(pixels) == height * stride
    return [pixels[y * stride + 1 : (y + 1) * stride] for y in range(height)]


def check(name, expected):
    """Checks that both of a picture's files hold these rows of densities."""
    assert read_densities(f"out/{name}.nrrd") == [value for row in expected for value in row], name
    rows = read_png(f"out/{name}.png")
    colors = [b"".join(MISSING if v is None else bytes([v] * 3) for v in row) for row in expected]
    middle = len(colors) // 2
    (top, left), = [(y - middle, row.find(colors[middle])) for y, row in enumerate(rows) if colors[middle] in row]
    for y, row in enumerate(colors):
        assert rows[top + y][left : left + len(row)] == row, (name, y)


voxels = random.Random(1).randbytes(SIZE**3)


def stored(x, y, z):
    inside = all(0 <= n < SIZE for n in (x, y, z))
    return voxels[(z * SIZE + y) * SIZE + x] if inside else None


write_scan("uint8", (SIZE, SIZE, SIZE), voxels)
write_points([(80, 70, -5), (80, 70, 31), (80, 70, 170)])
run("cut scan points -o out -r 10 --every 5")

check("lengthwise", [[stored(80, y, z) for z in range(-5, 171)] for y in range(-30, 171)])
for number, z in [(2, 45), (3, 95), (4, 145)]:
    check(f"section-0{number}", [[stored(x, y, z) for x in range(-20, 181)] for y in range(-30, 171)])
