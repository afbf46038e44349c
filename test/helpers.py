"""What the scripts share. They start in an empty folder, with the built program's path in $PROGRAM."""
import math
import os
import struct
import subprocess

VOXEL_BYTES = {"uint8": 1, "uint16": 2}


def run(arguments, exit_code=0, timeout=None):
    """Runs the program, checks its exit code, and returns the result with its stdout and stderr."""
    command = [os.environ["PROGRAM"], *arguments.split()]
    result = subprocess.run(command, capture_output=True, text=True, timeout=timeout)
    assert result.returncode == exit_code, result
    return result


def write_scan(voxel_type, size, last_voxels=b"", spacing=0.1):
    """Writes the file `scan`. Any voxels before `last_voxels` are zeros in a hole, which takes no room."""
    width, height, depth = size
    with open("scan", "wb") as scan:
        scan.write(f"NRRD0004\ntype: {voxel_type}\ndimension: 3\nsizes: {width} {height} {depth}\n".encode())
        scan.write(f"spacings: {spacing} {spacing} {spacing}\nendian: little\nencoding: raw\n\n".encode())
        end = scan.tell() + VOXEL_BYTES[voxel_type] * width * height * depth
        scan.truncate(end)
        scan.seek(end - len(last_voxels))
        scan.write(last_voxels)


def write_points(points):
    """Writes the file `points`."""
    with open("points", "w") as file:
        file.writelines(f"{x} {y} {z}\n" for x, y, z in points)


def read_densities(path):
    """Returns the densities in a picture's .nrrd file, with None for a missing one."""
    floats = open(path, "rb").read().split(b"\n\n", 1)[1]
    return [None if math.isnan(value) else value for (value,) in struct.iter_unpack("<f", floats)]
