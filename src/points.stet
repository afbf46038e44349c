// Reads the traced points: x, y and z in voxels, one point on each line.
import vectors { Vec3 }
import ./vector_text

// There's room for a line for each pixel of the longest path, but not for a scan that's given as
// the points by mistake.
pub const max_bytes = 64 << 20

// `line` is its line in the file, counting from 1.
pub data Point { place: Vec3<F64>, line: Int }

pub data BadLine { number: Int }

// Blank lines are skipped, and so is whatever follows a #.
pub fn parse(text: Str) -> List<Point> {
  var points = List<Point>()
  for index, line in text.trim_prefix("\u{feff}").lines() {
    (numbers, _) = line.cut('#')
    if numbers.is_blank() { continue }
    place = vector_text.parse(numbers) else fail BadLine { number: index + 1 }
    points.push(Point { place, line: index + 1 })
  }

  points
}
