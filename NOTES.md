# Notes

## Open questions
- SPEC.md names no file format. The program reads uncompressed NRRD, which 3D Slicer and Fiji both
  write. Do the owner's scanners need another, such as DICOM or a stack of TIFFs?
- Where material shows twice, should one showing be left plain, to count layers in? Both are hatched
  for now, since neither is more right than the other.

## Rules that must always hold
1. A pixel that lands on a voxel has exactly the value that the scan stores there.
2. Whatever lies outside the scan is marked as missing, and never tints a pixel inside it.
3. Nobody counts a layer twice unawares: material that a bend shows twice is hatched.
4. The cross-sections don't twist about the path, so a layer stays on its own side of the core.
5. A tick's distance is the true distance along the path, or from the core, in millimeters.
6. A scan of any size is cut with the same small number of bricks in memory.
7. A run never harms a file, and never leaves a set of pictures that's partial or mixed with another.
