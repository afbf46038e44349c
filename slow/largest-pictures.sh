#!/bin/sh
# Makes the largest pictures that are allowed with the built program, $PROGRAM. It isn't in test/
# because it writes 4 GB.
set -eu

folder=$(mktemp -d)
trap 'rm -rf "$folder"' EXIT
"$PROGRAM" sample -o "$folder/demo"
printf '200 160 0\n200 160 163.83\n' > "$folder/core"
"$PROGRAM" cut "$folder/demo/tusk.nrrd" "$folder/core" -o "$folder/out" \
  --radius 81.91 --pixel 0.01 --every 1000 > "$folder/summary"
grep '16384 by 16383 pixels' "$folder/summary"
grep -a -m 1 'sizes: 16383 16383' "$folder/out/section-01.nrrd"

# The path is straight, so after its header the hatching file has a zero for each pixel.
[ "$(tr -cd '\000' < "$folder/out/hatching-lengthwise.nrrd" | wc -c)" -eq $((16384 * 16383)) ]
