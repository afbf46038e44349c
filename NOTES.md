# Notes

## Rules that must always hold
1. A pixel that lands on a voxel has exactly the value that the scan stores there.
2. Whatever lies outside the scan is marked as missing, and never tints a pixel inside it.
3. Material that a bend shows twice is hatched, so that nobody counts a layer twice unawares. A picture's
   hatching file and its .png agree at every pixel, and the summary's counts agree with both.
4. The cross-sections don't twist about the path, so a layer stays on its own side of the core.
5. A tick's distance is the true distance along the path, or from the core, in millimeters, to within the
   allowance for rounded spacings.
6. A scan of any size is cut with the same small number of bricks in memory, and a bounded batch of sections.
7. A run never harms a file, and never leaves a set of pictures that's partial or mixed with another.
8. A skipped double click has no effect: the files are exactly those of a cut through the kept points.
   The path always runs from the first point to the last.
9. The profile agrees with the cross-section at every column, whether or not that section is saved.
10. No layer is found in, or measured across, a missing or hatched column, and no dip is counted twice:
    between any two layers of a stretch, some column is at least DEPTH denser than both.
11. Smoothing never carries a density into a stretch from outside it, and rule 10 then holds of the smoothed
    densities. Near the end of a stretch, one measured dip can become two, and README.md has to warn of that.
12. A warning appears exactly when its rule in README.md says so, and changes no file or exit code.

## Other rules that a user would notice
### The scan
- NRRD is the only format of scan. There's no DICOM or TIFF.
- A scan is refused if it has no spacing, has sheared axes, or isn't exactly the size that its header
  calls for. `spacings` are in `units`, and `space directions` in `space units`. If the header has only
  the other unit, that's used, and with neither they're in millimeters.
- The scan's origin and its orientation in the scanner are ignored, so a mirrored grid isn't flipped
  back, and gives mirrored sections.
- The scan reaches from the center of its first voxel to the center of its last.

### The path
- The path is refused if it turns straight back on itself. Points may be outside the scan.
- A gap that's within one part in a billion of a tenth of the usual gap counts as exactly a tenth.
  A turn whose cosine is within a billionth of that of 45 degrees counts as exactly 45, and isn't sharp.
- Deleting the double clicks from a file changes its usual gap, so a run on what's left may skip a point
  that was kept before. Its summary says so.

### The pictures
- Pixels are square even where voxels aren't cubes. In a cut along such a grid, only the pixels that land
  on voxels have stored values, and the rest are blends. Positions are rounded to 1/32,768 of a voxel.
- Distances count from the first point. The last column is the last whole pixel of the path, and the
  radius is rounded down to whole pixels.
- A section is cut at the lengthwise column that's nearest to its distance, and its title gives that
  column's distance. Its middle column is that same column.
- A section looks forward along the path. At the first point, down is the scan's y axis, or its z axis
  if the path sets out mostly along y. `--roll` turns the cuts clockwise from there.
- A pixel is hatched if a section anywhere else on the path would show its material too, whether or not
  that section is saved, or if it's past the center of a bend. Both showings are hatched, and missing pixels
  never are. The path is swept from each column to the next, more finely where it turns by over three
  degrees, and for half a pixel beyond each end. Hatching only has to cover what sections at the columns
  would show twice. So material is left plain if the other sections come near it without going through it,
  or if only a smaller wobble between two columns would reach it.

### The profile
- `--core` is compared with `--radius` as they're given, before either is rounded down to whole pixels.
- A coordinate in a table that rounds to zero is written 0.00, never -0.00. `gap_mm` is written as `mm` is.
- The graph's scale takes in every density that it draws, hatched ones too, whatever `--window` is. Its
  line runs through hatched columns, and breaks at missing ones.
- `--smooth` can be any finite number from 0 up. The graph's title gives it rounded down to whole pixels,
  or as it was given if it's longer than the path. A smoothed density that's halfway goes to the higher
  number even below zero, so -2.5 becomes -2.

### The folder
- `--out` can't be `.` or a link, even to an empty folder, and the folder that it's in has to exist.
- A run that's killed, or interrupted by Ctrl-C, may leave a hidden folder, .partial-tree-of-NAME, beside
  `--out`. The next run with the same `--out` removes it.
