# Reviews

## 2027-01-09, of 8a6fba6
One bug, which is about speed. No wrong answer, lost file or panic was found. Below, "the sample" is the
scan and points from `tusk sample`, and times are on four cores.

### Bug: a profile takes minutes with fine pixels and a wide radius
**Input.** The sample, with `--pixel 0.03 --every 1000 --radius 150 --core 3`. That's README.md's wide
radius and its usual core, at the pixel size of a fine scan.

**The right answer** is the same files in about 11 seconds. The pictures alone, without `--core`, take 7.4 s.
The same core with `--radius 50` takes 4.0 s, and gives the same profile but for two densities that are off by 1.

**What it did.** It took 241 s, and 220 s a second time, with nothing hatched in the profile or the lengthwise
picture. With `--radius 100` it took 63 s. With `--pixel 0.05`, radii of 50, 100 and 150 took 1.6, 15 and 53 s.
README.md allows for a wide radius being slower, but only gives three seconds, for a much coarser cut.

### For the owner to decide
Each of these follows a rule or a gap that README.md or NOTES.md gives, and could still mislead a user.
1. **A stray click can add layers, with no warning.** In the sample's points, put `120.9 254.1 99` after
   `120.9 254.1 89.0`. `--radius 50 --core 3 --layers 3000` then counts 15 layers and not 13, and all 603
   columns are clear. A slip of 7 voxels gives 14. Should the summary warn of a sharp turn?
2. **Smoothing can make a layer where nothing dips.** With `--smooth` of 3 pixels, 0, 200, 50, 50, 50, 50, 50,
   50, 50, 50 become 75, 70, 67, 64, 71, 50 and so on, and have a layer at a depth of 5. Unsmoothed, they have
   none. That's the ticket's mean near an end, and goes beyond NOTES.md's question 2, where one dip becomes two.
3. **Smoothing can move layers.** A dip of one column, smoothed by 3 pixels, gets a flat bottom, so it's
   listed 3 pixels early. And too long a smoothing puts the layers on the ridges: with `--core 3 --smooth 25
   --layers 300`, the sample has 11, at 165, 202, 236 mm and so on, between the true ones at 144, 185, 222
   and 250. README.md says to keep the distance short, but only warns of shallower, merged and split dips.
4. **Next to a hatched column, `smoothed` isn't the ticket's mean** (NOTES.md's question 1). With `--radius 300
   --core 3 --smooth 2`, four of the sample's columns differ. At 520 mm it's 27768, and the ticket's is 26868.
5. **`--radius` can change the count.** With `--core 3 --layers 3000`, the sample has 13 layers at radii from
   50 to 250, and 10 at 300, where far sections reach the core and 235 columns are hatched. The summary gives
   that number, but README.md's advice on counting doesn't mention the radius.
6. **A rotation that's written to four places spoils a cut along the grid.** Take 3 by 3 by 2000 random voxels
   with `space directions: (0.4698,0.1710,0) (-0.1710,0.4698,0) (0,0,0.5000)`, and cut along z. Of the 2000
   pixels on the path, 1984 aren't the stored value, and nothing says so. The spacings differ by 9 parts in
   100,000, and NOTES.md allows for 1. With `--pixel 0.5`, those 2000 are exact.
7. **A scan that's rewritten in place, with its time put back, gives mixed pictures.** With most of the sample
   zeroed during a run, and then `touch -r`, 814 of 1,746 files differed, and it exited with 0.

### What was tried, and held
- 3,800 random cuts, of every voxel type, with every section saved. The profile, its smoothing and its layers
  agreed with a separate version of the rules that was worked from the saved files, and `--smooth` changed
  nothing else. In 14 pixels, a section's middle column was 1 off the lengthwise picture's.
- 600 cuts along the grid, in each direction, rolled, and on the scan's edges. All had the stored values.
- Hatching, twist and distances along 970 tangled paths, with each pixel's place read from scans of ramps. Of
  149,000 pixels that another section reaches, 5 were plain. That section only came within 0.003 pixels of
  each, without going through it, which NOTES.md allows.
- 8,500 runs with extreme spacings, points and options, odd values on the command line, sparse scans of up
  to 64 GB, and both scripts in slow/.
- Points that were given twice, doubled back, cut short, piped in, or taken from the program's own profile.
- A scan that was cut short, linked or piped, or truncated, rewritten, replaced or removed during a run. An
  `--out` that was a link, a file or inside another, or was filled during the run. Two runs at once, and a kill.

## 2027-01-09, a second review, of 84c32df
The code is the same as above, so that bug still stands. This one looked elsewhere, and found another that's
about speed. It found no lost file, no panic, and no answer that the spec, README.md or NOTES.md rules out.

### Bug: close cross-sections take minutes if the tusk lies along x
**Input.** A uint16 scan with `sizes: 6000 1000 1000` and `spacings: 0.1 0.1 0.1`, which is 12 GB and all in the
system's file cache. The points are `0 500 500` and `5999 500 500`, with `--radius 45 --pixel 1 --every 1`.
That's a 60 cm piece of tusk, with a section of 91 by 91 pixels at each millimeter.

**The right answer** is the same files in about 10 seconds. The same piece lying along z, with
`sizes: 1000 1000 6000`, gives byte for byte the same 122 MB in 9.5 s. Reading the whole scan takes under a second.

**What it did.** It took 185 s, and 199 s a second time. By /proc's count it read 6,500 GB, which is the scan 540
times over. Without `--pixel` it took 143 s, so the coarser cut is the slower one. With the default dozen sections
and no `--pixel`, it took 2.6 s. A curved tusk shows it too: on `tusk sample --width 3000`, `--radius 40 --pixel 1
--every 1` took 36 s and read 1,150 GB of a 17 GB scan.

### For the owner to decide
1. **A coarse `--pixel` can give a wrong count that looks right.** A pixel is a sample at one place, and not a mean
   of the voxels that it spans. Take 3 by 3 by 3000 voxels of 0.1 mm, with a layer each 0.9 mm along z, and
   `--radius 0.1 --core 0 --layers 3000`. It counts 333. With `--pixel 0.5` it counts 199, and with `--pixel 1`
   it counts 33, evenly 9 mm apart and at full depth. Every column is clear. Neither the summary nor README.md
   warns of it, and the message for too large a picture says to raise `--pixel`.
2. **More points can give a worse answer, if they're in whole voxels.** The curve goes through each rounded point.
   On the sample's true core, with `--radius 50 --core 3 --layers 3000`, 31 such points give the 579 mm and 13
   layers. 201 give 597 mm and 4 layers. One in each voxel that the core crosses, as from a tracing tool, gives
   854 mm and none. The hatching shows that something's wrong, but nothing says that the distances are too long,
   and README.md only says "a few points". It's slow too: with those at 0.1 mm, `--pixel 0.1` takes 70 s, where a
   smooth path takes 0.7 s.
3. **A scanner's padding is taken for material.** Some scans fill what's outside their field of view with a value
   such as -32768. With the sample as int16, and its last 15 columns of x so filled, `--radius 50 --roll 90` takes
   -32768 for black in place of -1047, which leaves the tusk a twelfth of its contrast. The padding isn't counted as
   missing, so it's blended in. `--window` mends only the contrast. Should there be a way to name that value?
4. **A mirrored scan gets no warning** (NOTES.md). With `space directions: (1,0,0) (0,1,0) (0,0,-1)`, the sample gives
   the same files and summary as it does unmirrored, though the header says that the tusk spirals the other way.
5. **An empty `--out` is replaced, and not filled.** A shared one, with mode 2770 and another group, came back as
   750 with the user's own group, so colleagues would lose their access. Mode 700 was kept. With `-o "$PWD"` in an
   empty folder, the run succeeds but `ls` shows nothing, since the shell is left in the old folder.
6. **A misspelled unit field means millimeters.** `space_units: "um" "um" "um"`, or `unit:`, is ignored as any
   unknown field is, so each distance is 1,000 times too long. An unknown unit in a known field is refused.

### What was tried, and held
- 500 random curved cuts, each made again as big-endian int16, in micrometers, at another scale from 1e-6 to 1e5,
  and rolled by 180 degrees. In 11 million values, all that was hatched or missing agreed, and 33 densities
  differed, by 4 or less in 65,535. The first cut's PNG files all had the right checksums and size.
- About 40 headers: in the styles of Slicer and Fiji, with CRLF or Latin-1, and with comments and notes that look
  like fields. 20 files of points, with other separators, encodings and ways to write a number.
- Each pair of the sample's neighboring points swapped. That was always hatched, and never gave over 13 layers.
- The same cut on one, three and four cores, which gave the same files.
- A limit on the size of a file, which left nothing behind, and 580 sections with only 20 open files allowed.
  Standard output closed or full.
- An `--out` with an odd or very long name, or with only a hidden file or an empty folder in it. A link, or a
  user's own folder, named .partial-tree-of-NAME, and neither was removed.

A scan that's larger than memory was only tried as a sparse file, so the speed from a real disk is still unknown.
