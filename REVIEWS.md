# Reviews

## 2027-01-09, of 8a6fba6
One bug, which is about speed. No wrong answer, lost file or panic was found. Below, "the sample" is the
scan and points from `tusk sample`, and times are on four cores.

### Bug: a profile takes minutes with fine pixels and a wide radius
**Input.** The sample, with `--pixel 0.03 --every 1000 --radius 150 --core 3`. That's README.md's wide
radius and its usual core, at the pixel size of a fine scan.

**The right answer** is the same files in about 11 seconds. The pictures alone, without `--core`, take 7.4 s.
The same core with `--radius 50` takes 4.0 s, and gives the same profile but for two densities that are off by 1.

**What it did.** It took 241 s, and 220 s a second time, with nothing hatched in the profile or the lengthwise
picture. With `--radius 100` it took 63 s. With `--pixel 0.05`, radii of 50, 100 and 150 took 1.6, 15 and 53 s.
README.md allows for a wide radius being slower, but only gives three seconds, for a much coarser cut.

### For the owner to decide
Each of these follows a rule or a gap that README.md or NOTES.md gives, and could still mislead a user.
1. **A stray click can add layers, with no warning.** In the sample's points, put `120.9 254.1 99` after
   `120.9 254.1 89.0`. `--radius 50 --core 3 --layers 3000` then counts 15 layers and not 13, and all 603
   columns are clear. A slip of 7 voxels gives 14. Should the summary warn of a sharp turn?
2. **Smoothing can make a layer where nothing dips.** With `--smooth` of 3 pixels, 0, 200, 50, 50, 50, 50, 50,
   50, 50, 50 become 75, 70, 67, 64, 71, 50 and so on, and have a layer at a depth of 5. Unsmoothed, they have
   none. That's the ticket's mean near an end, and goes beyond NOTES.md's question 2, where one dip becomes two.
3. **Smoothing can move layers.** A dip of one column, smoothed by 3 pixels, gets a flat bottom, so it's
   listed 3 pixels early. And too long a smoothing puts the layers on the ridges: with `--core 3 --smooth 25
   --layers 300`, the sample has 11, at 165, 202, 236 mm and so on, between the true ones at 144, 185, 222
   and 250. README.md says to keep the distance short, but only warns of shallower, merged and split dips.
4. **Next to a hatched column, `smoothed` isn't the ticket's mean** (NOTES.md's question 1). With `--radius 300
   --core 3 --smooth 2`, four of the sample's columns differ. At 520 mm it's 27768, and the ticket's is 26868.
5. **`--radius` can change the count.** With `--core 3 --layers 3000`, the sample has 13 layers at radii from
   50 to 250, and 10 at 300, where far sections reach the core and 235 columns are hatched. The summary gives
   that number, but README.md's advice on counting doesn't mention the radius.
6. **A rotation that's written to four places spoils a cut along the grid.** Take 3 by 3 by 2000 random voxels
   with `space directions: (0.4698,0.1710,0) (-0.1710,0.4698,0) (0,0,0.5000)`, and cut along z. Of the 2000
   pixels on the path, 1984 aren't the stored value, and nothing says so. The spacings differ by 9 parts in
   100,000, and NOTES.md allows for 1. With `--pixel 0.5`, those 2000 are exact.
7. **A scan that's rewritten in place, with its time put back, gives mixed pictures.** With most of the sample
   zeroed during a run, and then `touch -r`, 814 of 1,746 files differed, and it exited with 0.

### What was tried, and held
- 3,800 random cuts, of every voxel type, with every section saved. The profile, its smoothing and its layers
  agreed with a separate version of the rules that was worked from the saved files, and `--smooth` changed
  nothing else. In 14 pixels, a section's middle column was 1 off the lengthwise picture's.
- 600 cuts along the grid, in each direction, rolled, and on the scan's edges. All had the stored values.
- Hatching, twist and distances along 970 tangled paths, with each pixel's place read from scans of ramps. Of
  149,000 pixels that another section reaches, 5 were plain. That section only came within 0.003 pixels of
  each, without going through it, which NOTES.md allows.
- 8,500 runs with extreme spacings, points and options, odd values on the command line, sparse scans of up
  to 64 GB, and both scripts in slow/.
- Points that were given twice, doubled back, cut short, piped in, or taken from the program's own profile.
- A scan that was cut short, linked or piped, or truncated, rewritten, replaced or removed during a run. An
  `--out` that was a link, a file or inside another, or was filled during the run. Two runs at once, and a kill.
