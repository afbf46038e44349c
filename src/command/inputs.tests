// Scans and points to give the command.
import vectors { Vec3, vec3 }
import ../fixtures { read_noise }
import ../scan { Extent, Format }

// The header's field for a scan's spacing, in millimeters.
pub fn spacings(x: F64, y: F64, z: F64) -> Text { "spacings: {x} {y} {z}" }

const unit_spacings = "spacings: 1 1 1"

// `lengths` is the part of the header that gives the spacing.
pub fn nrrd_file(
  format: Format,
  size: [Extent; 3],
  lengths: Str,
  voxels: [u8],
  endian: Str = "little",
) -> List<u8> {
  concat([
    "NRRD0004\ntype: {format.name}\ndimension: 3\nsizes: {size[0]} {size[1]} {size[2]}\n",
    "{lengths}\n",
    if format is :uint8 { "" } else { "endian: {endian}\n" },
    "encoding: raw\n\n",
    voxels,
  ])
}

// The voxel at x, y, z has the density 100 z + 10 y + x - 111.
pub fn small_scan() -> List<u8> {
  var voxels = List<u8>()
  for i in 0..27 {
    voxels.put_be16(u16.wrap(100 * (i / 9) + 10 * (i / 3 % 3) + i % 3 - 111))
  }

  nrrd_file(:int16, [3, 3, 3], spacings(0.5, 0.5, 0.5), voxels, endian: "big")
}

// A density that's linear in a voxel's coordinates, so interpolation gives it exactly.
pub fn ramp(voxel: Vec3<F64>) -> F64 {
  500.0 + 100.0 * voxel.x + 1100.0 * voxel.y + 3700.0 * voxel.z
}

pub fn ramp_scan(spacing: Vec3<F64>) -> List<u8> {
  var voxels = List<u8>()
  for i in 0..9 * 9 * 9 {
    density = ramp(vec3(F64(i % 9), F64(i / 9 % 9), F64(i / 81)))
    voxels.put_le16(u16(density.to_int() else panic("it's small")))
  }

  nrrd_file(:uint16, [9, 9, 9], spacings(spacing.x, spacing.y, spacing.z), voxels)
}

pub type Axis = Int where 0 <= it <= 2

// A scan that's one line of voxels along an axis. They're in turn as low and as high as can be, so
// a pixel that's off its voxel by the least amount has another density.
pub fn striped_scan(axis: Axis, length: Size, lengths: Str) -> List<u8> {
  var size: [Extent; 3] = [1, 1, 1], voxels = List<u8>()
  size[axis] = length
  for i in 0..length { voxels.put_le16(u16(i % 2 * 65535)) }
  nrrd_file(:uint16, size, lengths, voxels)
}

// It has the densities that `fixtures.noise_at` gives.
pub fn noise_file(size: [Extent; 3], lengths: Str = unit_spacings) -> List<u8> {
  var voxels = List.filled(2 * size[0] * size[1] * size[2], u8(0))
  read_noise(size, 0, edit voxels)
  nrrd_file(:uint16, size, lengths, voxels)
}

// A scan of letters, which repeat too seldom to hide a pixel that's out of place.
pub fn letters_scan(size: [Extent; 3], lengths: Str = unit_spacings) -> List<u8> {
  letters = List.filled_by(size[0] * size[1] * size[2], i => u8(97 + 7 * i % 26))
  nrrd_file(:uint8, size, lengths, letters)
}

// A scan whose rows along x are all the same. Each character's code is a density, so d is 100.
pub fn scan_of_rows(row: Str, height: Size, depth: Size, lengths: Str = unit_spacings) -> List<u8> {
  nrrd_file(:uint8, [row.size, height, depth], lengths, row.repeat(height * depth))
}

// These are 70, 100, 100, 75, 100, 100, 100, 95 and 60.
pub const one_dip = "FddKddd_<"

// It crosses itself, in a scan of 25 by 25 by 3 voxels.
pub const loop_points = "2 3 1\n17 18 1\n22 12 1\n17 6 1\n2 21 1\n"
