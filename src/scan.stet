// Says what a scan file holds, and where in the file each voxel is.
import vectors { Vec3 }

// A position in the scan has to fit in fixed point, with room to spare for a cut that leaves it.
pub const max_extent = 1 << 20

// The number of voxels along one axis.
pub type Extent = Int where 1 <= it <= max_extent
pub type Coordinate = Int where 0 <= it <= max_extent

// In millimeters. The range takes in any real scan, and keeps arithmetic far from a float's limits.
pub type Length = F64 where 1e-9 <= it <= 1e9, "has to be from 1e-9 to 1e9"

// A voxel's density less the lowest that its format can store, so that one type serves them all.
pub type Level = u16

pub table Format | bytes: Size | lowest: Int | highest_level: Level {
  uint8          | 1           | 0           | 255
  int16          | 2           | -32768      | 65535
  uint16         | 2           | 0           | 65535
}

// The voxels begin at the offset `start`, with x changing fastest and z slowest. `spacing` is the
// distance in millimeters from one voxel to the next along each axis. It `is_turned` if its header
// gives an axis that isn't along one of the scanner's.
pub data Scan {
  size: [Extent; 3],
  spacing: Vec3<F64>,
  format: Format,
  is_big_endian: Bool = false,
  is_turned: Bool = false,
  start: u32 = 0,
}

// A header's lengths are rounded, which would make the pixels of a cut along the grid creep off its
// voxels. So a spacing that's nearly a whole number of pixels, or a whole part of one, is made
// exact.
pub fn Scan.fitted_to(self, pitch: F64) -> Scan {
  // A turned scan's lengths come from sines and cosines, which may have only four places.
  allowance = if @is_turned { 1e-3 } else { 1e-5 }
  spacing = @spacing.map(length => {
    exact = if length >= pitch {
      pitch * (length / pitch).round()
    } else {
      pitch / (pitch / length).round()
    }

    if (exact / length - 1.0).abs() < allowance { exact } else { length }
  })

  Scan { ..self, spacing }
}

pub fn Scan.finest_spacing(self) -> F64 { min(@spacing.x, min(@spacing.y, @spacing.z)) }

// The most pixels in a line that's at most `limit` pixels long, and at most `limit` voxels long
// whichever way it lies. It's never less than one.
pub fn Scan.most_pixels(self, limit: Size, pitch: F64) -> Size {
  require limit >= 1

  (F64(limit) * @finest_spacing() / pitch).to_int_clamped(1, limit)
}

pub fn Scan.row_bytes(self) -> Size { @size[0] * @format.bytes }

pub fn Scan.offset_of(self, x: Coordinate, y: Coordinate, z: Coordinate) -> Int {
  Int(@start) + ((z * @size[1] + y) * @size[0] + x) * @format.bytes
}

pub fn Scan.file_size(self) -> Int { @offset_of(0, 0, @size[2]) }

// The density that the bytes at the offset `at` stand for.
pub spec fn Scan.density_at(self, bytes: [u8], at: Int) -> Int {
  (first, second) = (Int(bytes.get(at) else 0), Int(bytes.get(at + 1) else 0))
  word = if @is_big_endian { 256 * first + second } else { first + 256 * second }
  match @format {
    :uint8 => first
    :uint16 => word
    :int16 => if word < 32768 { word } else { word - 65536 }
  }
}

// The level of the voxel at x, y, z, if the scan's file has these contents.
pub spec fn Scan.level_in(self, file: [u8], x: Int, y: Int, z: Int) -> Level {
  number = x + y * @size[0] + z * @size[0] * @size[1]
  u16(@density_at(file, @start + number * @format.bytes) - @format.lowest)
}

// Converts as many voxels as `levels` has room for, from the start of `stored`.
pub inline fn Scan.decode(self, stored: [u8], edit levels: [Level]) {
  require stored.size >= levels.size * @format.bytes
  claim every i in 0..levels.size {
    @format.density(levels[i]) == @density_at(stored, i * @format.bytes)
  }

  if @format is :uint8 {
    for i in 0..levels.size { levels[i] = stored[i] }
    return
  }

  // Flipping the top bit of a signed number adds 32,768 to it.
  flip: u16 = if @format is :int16 { 0x8000 } else { 0 }
  if @is_big_endian {
    for i in 0..levels.size { levels[i] = stored.load_be16(2 * i) ^ flip }
  } else {
    for i in 0..levels.size { levels[i] = stored.load_le16(2 * i) ^ flip }
  }
}

pub fn Format.density(self, level: Level) -> Int { @lowest + Int(level) }
