// Samples a scan along a line, by stepping through one brick after another.
import vectors { Vec3 }
import ./bricks {
  Bricks, Corner, Shelf, brick_size, has_voxels, slice_size, reads_agree_with, row_size, x_bits,
  y_bits, z_bits,
}
import ./scan { Coordinate, Extent, Level, Scan }
import ./stepping {
  Count, Line, Span, blend, fraction_bits, grain, one_voxel, trilinear, weight_of,
}

// A sample is `hatched` if a bend shows the same material somewhere else too.
pub type Sample = missing | clear(Level) | hatched(Level)

pub fn Sample.level(self) -> Level? {
  match self {
    :missing => none
    :clear(level) | :hatched(level) => level
  }
}

// What a picture's hatching file has for this sample.
pub fn Sample.hatching(self) -> u8 {
  if self is :hatched(_) { 1 } else { 0 }
}

pub fn Sample.hatch(edit self) {
  // Hatching changes no density, and puts no material where there's none.
  claim @level() == (old self).level()
  claim not (self is :clear(_))

  if self is :clear(level) { self = :hatched(level) }
}

// The eight voxels around a position that's inside the scan, from the scan's file. At an edge, the
// last voxel stands in for the one after it, so nothing outside the scan counts.
pub spec fn voxels_around(x: Int, y: Int, z: Int, scan: Scan, file: [u8]) -> [Level; 8] {
  (left, top, near) = (x / one_voxel, y / one_voxel, z / one_voxel)
  right = min(left + 1, scan.size[0] - 1)
  bottom = min(top + 1, scan.size[1] - 1)
  far = min(near + 1, scan.size[2] - 1)
  [
    scan.level_in(file, left, top, near),
    scan.level_in(file, right, top, near),
    scan.level_in(file, left, bottom, near),
    scan.level_in(file, right, bottom, near),
    scan.level_in(file, left, top, far),
    scan.level_in(file, right, top, far),
    scan.level_in(file, left, bottom, far),
    scan.level_in(file, right, bottom, far),
  ]
}

// The level at a position that's inside the scan.
pub spec fn level_at(x: Int, y: Int, z: Int, scan: Scan, file: [u8]) -> Int {
  opaque

  corners = voxels_around(x, y, z, scan, file)
  trilinear(corners, x % one_voxel / grain, y % one_voxel / grain, z % one_voxel / grain)
}

// Whether this is what the scan has at the line's sample `i`.
pub spec fn Sample.is_from(self, line: Line, i: Count, scan: Scan, file: [u8]) -> Bool {
  match self {
    :missing => not line.is_inside(i, scan.size)
    :clear(level) | :hatched(level) => line.is_inside(i, scan.size)
      and level == level_at(line.x.at(i), line.y.at(i), line.z.at(i), scan, file)
  }
}

// Sets the samples of `line` that are in `span`. `read` and `shelf` are as for `Bricks.with_brick`.
pub inline fn sample_line<E>(
  line: Line,
  span: Span,
  edit bricks: Bricks,
  read: fn(Int, edit [u8]) fails E,
  edit samples: [Sample],
  shelf: Shelf? = none,
) {
  require span.end <= samples.size

  // A sample is missing exactly when it's outside the scan.
  claim if succeeds {
    every i in span.first..span.end {
      (samples[i] is :missing) == not line.is_inside(i, (old bricks).scan.size)
    }
  }

  // Any other is the blend of the scan's own voxels around it.
  claim every file: List<u8> {
    if succeeds and reads_agree_with(file) and (old bricks).agree_with(file) {
      bricks.agree_with(file)
        and every i in span.first..span.end { samples[i].is_from(line, i, bricks.scan, file) }
    }
  }

  // It changes neither the scan nor any other sample.
  claim identical(bricks.scan, old bricks.scan)
  claim every i in 0..samples.size { span.first <= i < span.end or samples[i] == (old samples)[i] }

  inside = line.clip(span, bricks.scan.size)
  samples[span.first..inside.first].fill(:missing)
  samples[inside.end..span.end].fill(:missing)

  var next = inside.first
  while next < inside.end {
    invariant inside.first <= next <= inside.end
    invariant every i in span.first..span.end {
      if i < inside.first or i >= inside.end {
        samples[i] is :missing
      } else {
        i >= next or samples[i] is :clear(_)
      }
    }

    invariant every file: List<u8> {
      if reads_agree_with(file) and (old bricks).agree_with(file) {
        bricks.agree_with(file)
          and every i in inside.first..next { samples[i].is_from(line, i, bricks.scan, file) }
      }
    }

    corner = Corner {
      x: brick_start(line.x.at(next), x_bits),
      y: brick_start(line.y.at(next), y_bits),
      z: brick_start(line.z.at(next), z_bits),
    }

    first = next
    next += bricks.with_brick(
      corner,
      read,
      brick => step_through(brick, corner, line, first, edit samples[first..inside.end]),
      shelf,
    )
  }
}

inline fn brick_start(position: Int, bits: Int) -> Int {
  (position >> (fraction_bits + bits)) << bits
}

// Fills `samples`, beginning with the line's sample `first`, until the line leaves the brick.
// Returns how many it filled.
inline fn step_through(
  brick: [Level],
  corner: Corner,
  line: Line,
  first: Count,
  edit samples: [Sample],
) -> Size {
  require brick.size == brick_size
  proved require first + samples.size <= stepping.max_samples
  claim result <= samples.size and every i in 0..result { samples[i] is :clear(_) }
  claim every scan: Scan {
    every file: List<u8> {
      if has_voxels(brick, corner, scan, file) {
        every i in 0..result {
          if line.is_inside(first + i, scan.size) {
            samples[i].is_from(line, first + i, scan, file)
          }
        }
      }
    }
  }

  var x = line.x.at(first) - (corner.x << fraction_bits)
  var y = line.y.at(first) - (corner.y << fraction_bits)
  var z = line.z.at(first) - (corner.z << fraction_bits)
  for filled in 0..samples.size {
    invariant x == line.x.at(first + filled) - corner.x * one_voxel
    invariant y == line.y.at(first + filled) - corner.y * one_voxel
    invariant z == line.z.at(first + filled) - corner.z * one_voxel

    if not is_in_brick(x, y, z) { return filled }
    samples[filled] =
      :clear(blend(cell_in(brick, x, y, z), weight_of(x), weight_of(y), weight_of(z)))
    prove every scan: Scan {
      every file: List<u8> {
        if has_voxels(brick, corner, scan, file) and line.is_inside(first + filled, scan.size) {
          samples[filled].is_from(line, first + filled, scan, file)
        }
      }
    } by {
      leftovers_have_no_weight(brick, corner, x, y, z, scan, file)
    }

    x += line.x.step
    y += line.y.step
    z += line.z.step
  }

  samples.size
}

// Takes a position from a brick's first voxel.
inline fn is_in_brick(x: Int, y: Int, z: Int) -> Bool {
  (column, row, slice) = (x >> fraction_bits, y >> fraction_bits, z >> fraction_bits)
  0 <= column < 1 << x_bits and 0 <= row < 1 << y_bits and 0 <= slice < 1 << z_bits
}

// The eight corners around such a position. Those that are past the scan's edge are leftovers.
inline fn cell_in(brick: [Level], x: Int, y: Int, z: Int) -> [Level; 8] {
  require brick.size == brick_size, is_in_brick(x, y, z)

  (column, row, slice) = (x >> fraction_bits, y >> fraction_bits, z >> fraction_bits)
  near = slice * slice_size + row * row_size + column
  far = near + slice_size
  [
    brick[near],
    brick[near + 1],
    brick[near + row_size],
    brick[near + row_size + 1],
    brick[far],
    brick[far + 1],
    brick[far + row_size],
    brick[far + row_size + 1],
  ]
}

// A sample that's meant for one of the scan's voxels has exactly the value that's stored there.
pub proof fn a_voxel_is_exact(
  sample: Sample,
  start: Vec3<F64>,
  step: Vec3<F64>,
  i: Count,
  voxel: [Coordinate; 3],
  scan: Scan,
  file: [u8],
) {
  require stepping.is_meant_for(start, step, i, voxel)
  require voxel[0] < scan.size[0], voxel[1] < scan.size[1], voxel[2] < scan.size[2]
  claim if Line.from_voxels(start, step) is some(line) and sample.is_from(line, i, scan, file) {
    sample.level() == scan.level_in(file, voxel[0], voxel[1], voxel[2])
  }

  stepping.lands_on_its_voxel(start, step, i, voxel)
  if Line.from_voxels(start, step) is some(line) { prove line.is_inside(i, scan.size) }
}

// Whatever a brick holds past the scan's edge, a blend in it is the scan's own.
proof fn leftovers_have_no_weight(
  brick: [Level],
  corner: Corner,
  x: Int,
  y: Int,
  z: Int,
  scan: Scan,
  file: [u8],
) {
  spec in_x = x + corner.x * one_voxel
  spec in_y = y + corner.y * one_voxel
  spec in_z = z + corner.z * one_voxel

  require brick.size == brick_size, is_in_brick(x, y, z), has_voxels(brick, corner, scan, file)
  require stepping.is_within(in_x, scan.size[0]),
    stepping.is_within(in_y, scan.size[1]),
    stepping.is_within(in_z, scan.size[2])

  claim blend(cell_in(brick, x, y, z), weight_of(x), weight_of(y), weight_of(z))
    == level_at(in_x, in_y, in_z, scan, file)

  // The two cells can only differ past an edge, and the corners there have no weight.
  one_axis(x, corner.x, scan.size[0])
  one_axis(y, corner.y, scan.size[1])
  one_axis(z, corner.z, scan.size[2])
  (loaded, own) = (cell_in(brick, x, y, z), voxels_around(in_x, in_y, in_z, scan, file))
  stepping.corners_without_weight_are_ignored(loaded, own, weight_of(x), weight_of(y), weight_of(z))
}

proof fn one_axis(in_brick: Int, corner: Int, extent: Extent) {
  spec in_scan = in_brick + corner * one_voxel

  require 0 <= in_brick < 1 << 40, stepping.is_within(in_scan, extent)

  claim weight_of(in_brick) == in_scan % one_voxel / grain
  claim corner + (in_brick >> fraction_bits) == in_scan / one_voxel < extent
  claim if in_scan / one_voxel + 1 == extent { weight_of(in_brick) == 0 }

  // The last claim is this lemma's, seen from inside a brick.
  stepping.nothing_past_the_edge_has_weight(in_scan, extent)
}
