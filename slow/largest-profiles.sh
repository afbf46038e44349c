#!/bin/sh
# Measures the longest profile and the widest core that are allowed with the built program, $PROGRAM.
# It isn't in test/ because it writes 4 GB.
set -eu

folder=$(mktemp -d)
trap 'rm -rf "$folder"' EXIT

# Every other column is a dip, and the last one is cut off.
printf 'NRRD0004\ntype: uint8\ndimension: 3\nsizes: 1048576 1 1\nspacings: 1 1 1\nencoding: raw\n\n' > "$folder/scan"
yes a | head -c 1048576 >> "$folder/scan"
printf '0 0 0\n1048575 0 0\n' > "$folder/core"
"$PROGRAM" cut "$folder/scan" "$folder/core" -o "$folder/out" --radius 0.5 --core 0 --layers 87 > "$folder/summary"
grep 'layers: 524287, from 1 to 1048573 mm' "$folder/summary"
grep -x '524287,1048573,1048573.00,0.00,0.00,10,2' "$folder/out/layers.csv"
rm -r "$folder/out"

# The densities are 97 and 10 by turns, so a mean of half the path or more is within a hair of 53.5.
"$PROGRAM" cut "$folder/scan" "$folder/core" -o "$folder/out" \
  --radius 0.5 --core 0 --smooth 524288 --layers 2 > "$folder/summary"
grep -x 'layers: 0' "$folder/summary"
grep -x '0,0.00,0.00,0.00,97,clear,54' "$folder/out/profile.csv"
grep -x '1048575,1048575.00,0.00,0.00,10,clear,53' "$folder/out/profile.csv"
rm -r "$folder/out"

# Each of the 210 million pixels of this core has the highest density.
printf 'NRRD0004\ntype: uint16\ndimension: 3\nsizes: 2 2 2\nspacings: 1 1 1\nendian: little\nencoding: raw\n\n' > "$folder/scan"
head -c 16 /dev/zero | tr '\000' '\377' >> "$folder/scan"
printf '0.5 0.5 0.5\n0.5 0.5 0.5001\n' > "$folder/core"
"$PROGRAM" cut "$folder/scan" "$folder/core" -o "$folder/out" \
  --radius 0.40955 --pixel 0.00005 --every 1 --core 0.40955 > "$folder/summary"
grep '3 by 16383 pixels' "$folder/summary"
[ "$(grep -c ',65535,clear' "$folder/out/profile.csv")" -eq 3 ]
