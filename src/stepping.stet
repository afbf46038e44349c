// The fixed-point arithmetic of sampling: where each sample of a line is, which samples are inside
// the scan, and how the eight voxels around one are blended.
//
// A position is in voxels, with 32 bits after the point, and voxel n is at exactly n. A step is one
// integer addition, so a sample is in the same place however its line is divided up.
import vectors { Vec3 }
import ./scan { Coordinate, Extent, Level }

must not panic

pub const fraction_bits = 32
pub const one_voxel = 1 << fraction_bits

// A blend uses the top 15 bits of each fraction, so that three weights times a level fit in an Int.
const weight_bits = 15
const full_weight = 1 << weight_bits

// The distance from one position to the next that a blend can tell from it.
pub const grain = one_voxel / full_weight

// A step is off by at most 2^-33 of a voxel, so this many of them drift by a quarter of a grain.
pub const max_samples = 1 << 16

const max_start = 1 << 60
const max_step = 1 << 44

pub type Count = Int where 0 <= it <= max_samples
pub type Weight = Int where 0 <= it < full_weight
type Start = Int where -max_start <= it <= max_start
type Step = Int where -max_step <= it <= max_step

// One coordinate of a line of samples.
pub data Walk { start: Start, step: Step }

// Evenly spaced samples along a straight line.
pub data Line { x: Walk, y: Walk, z: Walk }

// The samples from `first` up to but not including `end`.
pub data Span { first: Count, end: Count } where first <= end

// Takes voxels, and returns none if they're too large for fixed point.
pub fn Line.from_voxels(start: Vec3<F64>, step: Vec3<F64>) -> Line? {
  Line {
    x: try Walk.from_voxels(start.x, step.x),
    y: try Walk.from_voxels(start.y, step.y),
    z: try Walk.from_voxels(start.z, step.z),
  }
}

fn Walk.from_voxels(start: F64, step: F64) -> Walk? {
  // Only numbers that are beyond the limits are refused.
  claim if start.abs() <= 268_435_455.0 and step.abs() <= 4096.0 { result is not none }

  // With half a grain added, dropping a position's low bits rounds it to the nearest grain. So a
  // sample that's meant for a voxel gets it exactly, despite the rounding of floats and steps.
  biased = start * F64(one_voxel) + F64(grain / 2)
  Walk {
    start: try biased.round().to_int(-max_start, max_start),
    step: try (step * F64(one_voxel)).round().to_int(-max_step, max_step),
  }
}

pub fn Walk.at(self, sample: Count) -> Int { @start + sample * @step }

// A scan reaches from its first voxel to its last, and no further.
pub spec fn is_within(position: Int, extent: Int) -> Bool {
  position >= 0 and position / grain <= (extent - 1) * full_weight
}

pub spec fn Line.is_inside(self, sample: Int, size: [Extent; 3]) -> Bool {
  is_within(@x.start + sample * @x.step, size[0])
    and is_within(@y.start + sample * @y.step, size[1])
    and is_within(@z.start + sample * @z.step, size[2])
}

// Returns the part of `span` that's inside a scan, so that stepping needn't test for its edges.
pub fn Line.clip(self, span: Span, size: [Extent; 3]) -> Span {
  claim span.first <= result.first and result.end <= span.end
  claim every sample in span.first..span.end {
    (result.first <= sample < result.end) == @is_inside(sample, size)
  }

  @z.clip(@y.clip(@x.clip(span, size[0]), size[1]), size[2])
}

fn Walk.clip(self, span: Span, extent: Extent) -> Span {
  claim span.first <= result.first and result.end <= span.end
  claim every sample in span.first..span.end {
    (result.first <= sample < result.end) == is_within(@start + sample * @step, extent)
  }

  highest = (extent - 1) * one_voxel + grain - 1
  if @step == 0 {
    return if 0 <= @start <= highest { span } else { Span { first: span.first, end: span.first } }
  }

  // How far the walk has to go to reach the scan, and how far it can go without leaving.
  (to_enter, to_leave) = if @step > 0 {
    (-@start, highest - @start)
  } else {
    (@start - highest, @start)
  }

  first = to_enter.ceil_div(@step.abs()).clamp(span.first, span.end)
  Span { first, end: (to_leave.floor_div(@step.abs()) + 1).clamp(first, span.end) }
}

// How far a position is from its voxel toward the next one.
pub inline fn weight_of(position: Int) -> Weight {
  (position >> (fraction_bits - weight_bits)) & (full_weight - 1)
}

// Trilinear interpolation, rounded to the nearest whole number: each corner counts for the volume
// of the part of the cell that's opposite it.
pub spec fn trilinear(corners: [Int], x: Int, y: Int, z: Int) -> Int {
  require corners.size == 8

  (rest_x, rest_y, rest_z) = (full_weight - x, full_weight - y, full_weight - z)
  sum = corners[0] * rest_x * rest_y * rest_z
    + corners[1] * x * rest_y * rest_z
    + corners[2] * rest_x * y * rest_z
    + corners[3] * x * y * rest_z
    + corners[4] * rest_x * rest_y * z
    + corners[5] * x * rest_y * z
    + corners[6] * rest_x * y * z
    + corners[7] * x * y * z
  volume = full_weight * full_weight * full_weight
  (sum + volume / 2).floor_div(volume)
}

// Interpolates among the corners of a cell, which are in a scan's order, with x changing fastest.
// Only the final result is rounded.
pub inline fn blend(corners: [Level; 8], x: Weight, y: Weight, z: Weight) -> Level {
  claim result == trilinear(corners, x, y, z)
  claim if x == 0 and y == 0 and z == 0 { result == corners[0] }

  near = mix(mix(corners[0], corners[1], x), mix(corners[2], corners[3], x), y)
  far = mix(mix(corners[4], corners[5], x), mix(corners[6], corners[7], x), y)
  u16((mix(near, far, z) + (1 << (3 * weight_bits - 1))) >> (3 * weight_bits))
}

// The result is `full_weight` times the size of the two values.
inline fn mix(from: Int, to: Int, weight: Weight) -> Int {
  require 0 <= from < 1 << 46, 0 <= to < 1 << 46
  claim min(from, to) * full_weight <= result <= max(from, to) * full_weight

  from * full_weight + (to - from) * weight
}

// Whether floats put a sample within a millionth of a voxel of this one, along each axis.
pub spec fn is_meant_for(
  start: Vec3<F64>,
  step: Vec3<F64>,
  sample: Count,
  voxel: [Coordinate; 3],
) -> Bool {
  (start.x + F64(sample) * step.x - F64(voxel[0])).abs() <= 1e-6
    and (start.y + F64(sample) * step.y - F64(voxel[1])).abs() <= 1e-6
    and (start.z + F64(sample) * step.z - F64(voxel[2])).abs() <= 1e-6
}

// Whether a sample is at this voxel, with no weight toward the next.
pub spec fn Walk.is_on(self, sample: Int, voxel: Int) -> Bool {
  0 <= @start + sample * @step - voxel * one_voxel < grain
}

// A sample that's meant for a voxel lands on it, however far along its line it is.
pub proof fn lands_on_its_voxel(
  start: Vec3<F64>,
  step: Vec3<F64>,
  sample: Count,
  voxel: [Coordinate; 3],
) {
  require is_meant_for(start, step, sample, voxel)
  claim if Line.from_voxels(start, step) is some(line) {
    line.x.is_on(sample, voxel[0])
      and line.y.is_on(sample, voxel[1])
      and line.z.is_on(sample, voxel[2])
  }

  // Each axis is rounded by itself.
  if Line.from_voxels(start, step) is not none {
    walk_lands(start.x, step.x, sample, voxel[0])
    walk_lands(start.y, step.y, sample, voxel[1])
    walk_lands(start.z, step.z, sample, voxel[2])
  }
}

proof fn walk_lands(start: F64, step: F64, sample: Count, voxel: Coordinate) {
  require (start + F64(sample) * step - F64(voxel)).abs() <= 1e-6
  claim if Walk.from_voxels(start, step) is some(walk) { walk.is_on(sample, voxel) }

  rounding_is_small(start, step)
}

// With its low bits dropped, every sample is less than a grain from where it's meant to be.
pub proof fn no_sample_drifts(start: F64, step: F64, sample: Count) {
  claim if Walk.from_voxels(start, step) is some(walk) {
    0.0 < F64(walk.at(sample)) - (start + F64(sample) * step) * F64(one_voxel) < F64(grain)
  }

  rounding_is_small(start, step)
}

proof fn rounding_is_small(start: F64, step: F64) {
  claim if Walk.from_voxels(start, step) is some(walk) {
    start.abs() <= 3e8
      and step.abs() <= 4097.0
      and (F64(walk.step) - step * F64(one_voxel)).abs() <= 0.6
      and (F64(walk.start) - start * F64(one_voxel) - F64(grain / 2)).abs() <= 2000.0
  }

  if Walk.from_voxels(start, step) is not none { prove start.abs() <= 3e8 and step.abs() <= 4097.0 }
}

// At a sample inside the scan, the voxel after the last one has no weight.
pub proof fn nothing_past_the_edge_has_weight(position: Int, extent: Extent) {
  require is_within(position, extent)
  claim position >> fraction_bits < extent
  claim if (position >> fraction_bits) + 1 == extent { weight_of(position) == 0 }
}

// Two cells blend alike if they only differ in corners that have no weight.
pub proof fn corners_without_weight_are_ignored(
  a: [Level; 8],
  b: [Level; 8],
  x: Weight,
  y: Weight,
  z: Weight,
) {
  require every corner in 0..8 {
    a[corner] == b[corner]
      or (x == 0 and corner % 2 == 1)
      or (y == 0 and corner % 4 >= 2)
      or (z == 0 and corner >= 4)
  }

  claim blend(a, x, y, z) == blend(b, x, y, z)
}

// A blend never invents a density that's higher or lower than all of those around it.
pub proof fn blend_stays_in_range(
  corners: [Level; 8],
  x: Weight,
  y: Weight,
  z: Weight,
  low: Level,
  high: Level,
) {
  require every corner in 0..8 { low <= corners[corner] <= high }
  claim low <= blend(corners, x, y, z) <= high
}
