fn walk(start: F64, step: F64) -> Walk { Walk.from_voxels(start, step) else panic("in range") }

fn clipped(start: F64, step: F64) -> (Int, Int) {
  span = walk(start, step).clip(Span { first: 0, end: 20 }, 5)
  (span.first, span.end)
}

// The scan has the voxels 0 to 4.
test clipped {
  -2.0, 1.0   => (2, 7)
  -2.0, 0.5   => (4, 13)
  -0.001, 1.0 => (1, 5)
  0.001, 1.0  => (0, 4)
  6.0, -1.0   => (2, 7)
  4.0, 0.0    => (0, 20)
  4.001, 0.0  => (0, 0)
  -1e-9, 0.0  => (0, 20)
  -100.0, 1.0 => (20, 20)
}

test "the longest line still lands on voxels, though its step can't be exact" {
  per_voxel = each(3, 7, 10, 4093)
  long = walk(each(-1e-7, 1e-7), 1.0 / F64(per_voxel))
  for sample in 0..=max_samples by per_voxel {
    expect long.at(sample) >> fraction_bits == sample / per_voxel
    expect weight_of(long.at(sample)) == 0
  }
}

test "numbers that don't fit fixed point are refused" {
  expect Walk.from_voxels(each(1e9, -1e9, F64.nan()), 1.0) is none
  expect Walk.from_voxels(0.0, each(5000.0, F64.infinity())) is none
}

test "a blend is the weighted sum of its corners, rounded" (
  corners: [Level; 8],
  x: Weight,
  y: Weight,
  z: Weight,
) {
  var sum = 0.0
  for corner, level in corners {
    var share = 1.0
    for axis, weight in [x, y, z] {
      toward = F64(weight) / 32768.0
      share *= if (corner >> axis) & 1 == 1 { toward } else { 1.0 - toward }
    }

    sum += share * F64(level)
  }

  expect (F64(blend(corners, x, y, z)) - sum).abs() <= 0.500001
}
