import vectors { Vec3, vec3 }
import ./fixtures { interpolate_noise, noise_at, noise_scan, read_noise }
import ./scan { Extent }

fn sampled(size: [Extent; 3], start: Vec3<F64>, step: Vec3<F64>, count: Count) -> List<Sample> {
  line = Line.from_voxels(start, step) else panic("in range")
  var loaded = Bricks.new(noise_scan(size), 2), samples = List.filled(count, Sample.clear(1))
  for span in [Span { first: 0, end: count / 3 }, Span { first: count / 3, end: count }] {
    sample_line(
      line,
      span,
      edit loaded,
      (at, edit buffer) => read_noise(size, at, edit buffer),
      edit samples,
    )
  }

  samples
}

test "a line along the grid has the stored values, right up to each edge" {
  // The last voxel is alone in its brick, is the last in a full brick, or is the only one.
  size: [Extent; 3] = each([65, 17, 33], [128, 16, 32], [1, 1, 1])
  axis = each(0..3)
  direction = each(1, -1)
  step = [0, 1, 2].map(other => if other == axis { direction } else { 0 })
  start = [0, 1, 2].map(other => size[other] - 1 - 140 * step[other])
  as_vector = [start, step].map(v => vec3(F64(v[0]), F64(v[1]), F64(v[2])))
  for i, sample in sampled(size, as_vector[0], as_vector[1], 280) {
    voxel = [0, 1, 2].map(other => start[other] + i * step[other])
    if 0 <= voxel[axis] < size[axis] {
      expect sample == :clear(noise_at(size, voxel[0], voxel[1], voxel[2]))
    } else {
      expect sample == :missing
    }
  }
}

// Floats hold these 64ths exactly, so the two ways can differ only by the final rounding.
fn in_64ths(parts: [i8; 3]) -> Vec3<F64> {
  vec3(F64(parts[0]), F64(parts[1]), F64(parts[2])).scale(1.0 / 64.0)
}

test "a slanted line agrees with plain interpolation" (middle: [i8; 3], step: [i8; 3]) {
  size: [Extent; 3] = [70, 35, 20]
  start = vec3(60.0, 17.0, 15.0) + in_64ths(middle).scale(9.0) - in_64ths(step).scale(40.0)
  for i, sample in sampled(size, start, in_64ths(step), 80) {
    if interpolate_noise(size, start + in_64ths(step).scale(F64(i))) is some(expected) {
      expect sample is :clear(level) and (F64(level) - expected).abs() <= 0.5
    } else {
      expect sample == :missing
    }
  }
}
