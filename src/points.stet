// Reads the traced points: x, y and z in voxels, one point on each line.
import vectors { Vec3 }
import ./nrrd

// There's room for a line for each pixel of the longest path, but not for a scan that's given as
// the points by mistake.
pub const max_bytes = 64 << 20

pub data BadLine { number: Int }

// Blank lines are skipped, and so is whatever follows a #.
pub fn parse(text: Str) -> List<Vec3<F64>> {
  var points = List<Vec3<F64>>()
  for index, line in text.trim_prefix("\u{feff}").lines() {
    (numbers, _) = line.cut('#')
    if numbers.is_blank() { continue }
    points.push(nrrd.parse_vector(numbers) else fail BadLine { number: index + 1 })
  }

  points
}
