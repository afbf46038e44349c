import random
import vectors { Vec3, vec3 }
import ./fixtures { noise_at, noise_scan, plan_for, read_noise }

fn measure_noise(scan: Scan, layout: Plan, reach: Reach) -> List<Sample> {
  measure(scan, layout, reach, (at, edit buffer) => read_noise(scan.size, at, edit buffer)).columns
}

// The plain version cuts each whole section, and picks out the pixels near its middle.
fn from_sections(scan: Scan, layout: Plan, reach: Reach) -> List<Sample> {
  List.filled_by(layout.station_count(), station => {
    section = cut.sections(scan, layout, [station], (at, edit buffer) => {
      read_noise(scan.size, at, edit buffer)
    })[0]

    var pixels = List<Sample>()
    for i, sample in section.samples {
      (x, y) = (i % section.width - layout.reach, i / section.width - layout.reach)
      if x * x + y * y <= reach * reach { pixels.push(sample) }
    }

    if pixels.has(:missing) { return Sample.missing }
    exact =
      F64(pixels.filter_map(pixel => pixel.level()).sum(level => Int(level))) / F64(pixels.size)
    level = u16(exact.round().to_int() else panic("it's a level"))
    if pixels.any(pixel => pixel is :hatched(_)) { :hatched(level) } else { :clear(level) }
  })
}

test "a core has 1 pixel for a radius of 0, 5 for 1, and 13 for 2" {
  sizes = List.filled_by(
    4,
    reach => chords_of_core(9, reach).sum(chord => chord.span.end - chord.span.first),
  )
  expect sizes == [1, 5, 13, 29]
}

test "along the grid, a core of one pixel has the stored values, and is missing past the ends" {
  scan = noise_scan([150, 3, 3])
  layout = plan_for([vec3(-1.0, 2.0, 1.0), vec3(150.0, 2.0, 1.0)], radius: 5.0)
  stored = List.filled_by(150, x => Sample.clear(noise_at(scan.size, x, 2, 1)))
  expect measure_noise(scan, layout, 0) == [Sample.missing] + stored + [Sample.missing]

  // The path is on the scan's edge, so any wider core has one pixel outside it.
  expect measure_noise(scan, layout, 1).all(column => column is :missing)
}

test "round a loop that crosses itself and leaves the scan, it agrees with every section" {
  scan = noise_scan([35, 30, 12])
  flat = [(10.0, 15.0), (27.0, 15.0), (33.0, 22.0), (26.0, 28.0), (20.0, 20.0), (17.0, -2.0)]
  layout =
    plan_for(flat.map(((x, y)) => vec3(x, y, 5.3)), radius: 6.0 * 0.7, pitch: 0.7, roll: 30.0)
  reach = each(0, 1, 2, 6)
  columns = measure_noise(scan, layout, reach)
  expect columns == from_sections(scan, layout, reach)
  expect columns.has(:missing)
  expect columns.any(column => column is :clear(_))
  expect columns.any(column => column is :hatched(_))
}

test "and so it does where a core is several tiles wide" {
  // The voxels are thin in one direction, so a tile is three pixels on a side.
  scan = Scan { ..noise_scan([20, 20, 400]), spacing: vec3(1.0, 1.0, 0.05) }
  layout = plan_for(
    [vec3(2.0, 4.0, 150.0), vec3(12.0, 11.0, 220.0)],
    radius: 7.0,
    roll: 20.0,
    spacing: scan.spacing,
  )
  columns = measure_noise(scan, layout, 5)
  expect columns == from_sections(scan, layout, 5)
  expect columns.has(:missing) and columns.any(column => column is :clear(_))
}

test "and along any path, with any core" (seed: u64) {
  var rng = random.new(seed)
  spacing = [vec3(1.0, 1.0, 1.0), vec3(0.04, 1.0, 1.5)][rng.below(2)]
  scan = Scan { ..noise_scan([if spacing.x < 1.0 { 300 } else { 14 }, 13, 9]), spacing }
  points = List.filled_by(2 + rng.below(3), _ => {
    Vec3<F64>.zero().map(_ => 12.0 * rng.float()).over(spacing)
  })

  pitch = 0.6 + rng.float()
  layout = plan_for(
    points,
    radius: F64(rng.below(6)) * pitch,
    pitch: pitch,
    roll: 360.0 * rng.float(),
    spacing: scan.spacing,
  ) catch :turns_back {
    return
  }

  reach = rng.below(layout.reach + 1)
  expect measure_noise(scan, layout, reach) == from_sections(scan, layout, reach)
}

test "a core of any width reads each brick only a few times, at any slant" {
  scan = noise_scan([4000, 4000, 4000])
  pitch = each(1.0, 4.5, 13.0)
  heading = each(vec3(1.0, 0.0, 0.0), vec3(0.0, 0.0, 1.0), vec3(0.8, 0.36, 0.48))
  middle = vec3(2000.0, 2000.0, 2000.0)
  layout = plan_for(
    [middle, middle + heading.scale(64.0)],
    radius: 30.0 * pitch,
    pitch: pitch,
    roll: each(0.0, 45.0),
  )
  tile = (64.0 / pitch).to_int_clamped(1, 64)
  stations: List<Size> = List.filled_by(tile, station => station)
  var reads = Map<Int, Int>()
  _ = measure_part(scan, layout, chords_of_core(30, 20), stations, tile, (at, edit _buffer) => {
    reads.increment(at)
  })

  // A voxel is in four bricks at most, and each of those is in three tiles at most.
  expect reads.size > 100 and reads.all((_, count) => count <= 12)
}
