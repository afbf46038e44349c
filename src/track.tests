import math { tau }
import random
import ./fixtures { is_near }

fn stations_along(points: [Vec3<F64>], pitch: F64, roll: F64) -> List<Frame> {
  track = trace(points, pitch, roll)
  track.stations.map(index => track.frames[index])
}

const x_axis = vec3(1.0, 0.0, 0.0)
const y_axis = vec3(0.0, 1.0, 0.0)
const z_axis = vec3(0.0, 0.0, 1.0)

test "a path along the grid has a station at each end, and a frame along the grid" {
  (forward, right, down) = each(
    (z_axis, x_axis, y_axis),
    (x_axis, z_axis.scale(-1.0), y_axis),
    (y_axis, x_axis.scale(-1.0), z_axis),
  )

  // The points are unevenly spaced, and one is repeated.
  stations = stations_along([0.0, 0.3, 0.3, 2.9].map(at => forward.scale(at)), 0.1, 0.0)
  expect stations.size == 30
  for i, station in stations {
    expect is_near(station.center, forward.scale(0.1 * F64(i)))
    expect is_near(station.right, right) and is_near(station.down, down)
  }
}

test "a roll of 90 degrees turns right to where down was" {
  station = stations_along([Vec3.zero(), z_axis], 1.0, each(90.0, -270.0))[1]
  expect is_near(station.right, y_axis) and is_near(station.down, x_axis.scale(-1.0))
}

// Two turns of a helix that has a radius of 40, and rises by 30 for each radian.
fn helix() -> List<Frame> {
  points = List.filled_by(129, i => {
    angle = F64(i) * tau / 64.0
    vec3(40.0 * angle.cos(), 40.0 * angle.sin(), 30.0 * angle)
  })

  stations_along(points, 1.0, 0.0)
}

test "distances along a helix are true" {
  stations = helix()
  expect stations.size == 629  // It's 50 long for each radian, and 628.3 in all.
  for i, station in stations {
    expect (station.center.z / 30.0 * 50.0 - F64(i)).abs() < 0.01
  }
}

// A frame that follows the helix's own bend twists by 30 / (40^2 + 30^2) radians a millimeter, so
// one with no twist has to fall behind it by that much.
test "the frame doesn't twist along a helix" {
  stations = helix()
  angles = stations.map(station => {
    inward = vec3(-station.center.x, -station.center.y, 0.0)
    inward.dot(station.down).atan2(inward.dot(station.right))
  })

  for i, angle in angles {
    expect (angle - angles[0] - 0.012 * F64(i)).cos() > (0.001).cos()
  }
}

test "the frame doesn't flip where a flat path bends the other way" {
  points = [(0.0, 0.0), (20.0, 10.0), (40.0, 0.0), (60.0, -10.0), (80.0, 0.0)]
  for station in stations_along(points.map(((x, z)) => vec3(x, 5.0, z)), 0.5, 0.0) {
    expect is_near(station.down, y_axis)
  }
}

// Checks the stations against their own centers, and not against a formula for the curve.
fn expect_true_and_untwisted(stations: [Frame], pitch: F64, within_pixels: F64) {
  var length = 0.0, twist = 0.0
  for i in 1..stations.size {
    (from, to) = (stations[i - 1], stations[i])
    (move, heading) = (to.center - from.center, from.forward + to.forward)

    // This is the length of a circle's arc, from its chord and how far it turns.
    length += move.length() * (1.0 + (1.0 - from.forward.dot(to.forward)) / 12.0)
    twist += (from.down.dot(to.right) - from.right.dot(to.down)) / 2.0
    expect (length / pitch - F64(i)).abs() < within_pixels
    expect move.dot(heading) > 0.9999 * move.length() * heading.length()
    expect twist.abs() < 0.001
  }
}

test "along any winding path, distances are true and no twist builds up" (seed: u64) {
  var rng = random.new(seed), point = Vec3<F64>.zero()
  points = List.filled_by(2 + rng.below(7), _ => {
    point = point + vec3(1.0 + rng.float(), 3.0 * rng.float() - 1.5, 3.0 * rng.float() - 1.5)
    point
  })

  expect_true_and_untwisted(stations_along(points, 0.005, 360.0 * rng.float()), 0.005, 0.01)
}

test "and so they are where three points make a curve of a million pixels" {
  stations =
    stations_along([Vec3.zero(), vec3(300.0, 350.0, 50.0), vec3(800.0, 0.0, 0.0)], 0.0011, 0.0)
  expect stations.size > 1_000_000
  expect_true_and_untwisted(stations, 0.0011, 0.5)
}

type FewPoints = List<[i8; 3]> where it.size <= 6

test "any path is refused, or has square frames that are a pitch apart at most" (
  corners: FewPoints,
) {
  points = corners.map(c => vec3(F64(c[0]), F64(c[1]), F64(c[2])))
  stations = stations_along(points, 2.0, 30.0) catch :too_few_points | :turns_back { return }
  for i, station in stations {
    expect is_near(station.right.cross(station.down), station.forward)
    expect station.right.length().is_near(1.0, 1e-9)
    if i > 0 {
      expect (station.center - stations[i - 1].center).length() < 2.01
    }
  }
}

test "paths that have no frame" {
  expect stations_along([], 1.0, 0.0) fails :too_few_points
  expect stations_along([x_axis, x_axis], 1.0, 0.0) fails :too_few_points
  expect stations_along(
    [Vec3.zero(), x_axis.scale(9.0), x_axis.scale(each(0.0, 4.0))],
    1.0,
    0.0,
  ) fails :turns_back
  expect stations_along([x_axis, y_axis.scale(1e300)], 1.0, 0.0) fails :too_long
}

test "a kink that's smaller than a pixel gets frames between its stations" {
  track = trace([Vec3.zero(), vec3(10.0, 1.0, 0.0), vec3(0.0, 2.0, 0.0)], 1.0, 0.0)
  expect track.frames.size > track.stations.size + 30
  for i in 1..track.frames.size {
    expect track.frames[i - 1].forward.dot(track.frames[i].forward) > (8.0).to_radians().cos()
  }
}

test "a bend that's past the last station has no frames, so it hatches nothing" {
  track = trace([Vec3.zero(), vec3(10.0, 1.0, 0.0), vec3(0.0, 2.0, 0.0)], 50.0, 0.0)
  expect track.frames.size == 1 and track.stations == [0]
}
