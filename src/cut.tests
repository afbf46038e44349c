import vectors { Vec3, vec3 }
import ./fixtures { interpolate_noise, noise_at, noise_scan, plan_for, read_noise }
import ./plan { View }
import ./scan { Extent }

fn cut_noise(scan: Scan, layout: Plan, view: View) -> Cut {
  match view {
    :lengthwise =>
      lengthwise(scan, layout, (at, edit buffer) => read_noise(scan.size, at, edit buffer))
    :section(station) => noise_sections(scan, layout, [station])[0]
  }
}

fn noise_sections(scan: Scan, layout: Plan, stations: [Size]) -> List<Cut> {
  sections(scan, layout, stations, (at, edit buffer) => read_noise(scan.size, at, edit buffer))
}

fn stored(size: [Extent; 3], x: Int, y: Int, z: Int) -> Sample {
  is_inside = 0 <= x < size[0] and 0 <= y < size[1] and 0 <= z < size[2]
  if is_inside { :clear(noise_at(size, x, y, z)) } else { :missing }
}

fn Cut.at(self, x: Int, y: Int) -> Sample { @samples[y * @width + x] }

test "a cut along the grid is a slice of the scan, with missing all round it" {
  size: [Extent; 3] = [290, 20, 3]
  pitch = each(1.0, 0.1, 0.037)
  scan = Scan { ..noise_scan(size), spacing: vec3(pitch, pitch, pitch) }
  layout = plan_for(
    [vec3(145.0, 9.0, -1.0), vec3(145.0, 9.0, 4.0)],
    radius: 150.0 * pitch,
    pitch: pitch,
    spacing: scan.spacing,
  )

  section = cut_noise(scan, layout, :section(3))
  expect section.width == 301 and section.height == 301
  expect section.samples
    == List.filled_by(301 * 301, i => stored(size, i % 301 - 5, i / 301 - 141, 2))

  lengthwise = cut_noise(scan, layout, :lengthwise)
  expect lengthwise.width == 6 and lengthwise.height == 301
  expect lengthwise.samples
    == List.filled_by(6 * 301, i => stored(size, 145, i / 6 - 141, i % 6 - 1))
}

// The proof takes it on trust that a read is passed on with its offset, however large that is.
test "and so it is at the far corner of the largest scan" {
  size: [Extent; 3] = [1 << 20; 3]
  last = size[0] - 1
  corner = vec3(F64(last), F64(last), F64(last))
  layout = plan_for([corner, corner + vec3(0.0, 0.0, 1.0)], radius: 2.0)
  expect cut_noise(noise_scan(size), layout, :section(0)).samples
    == List.filled_by(25, i => stored(size, last + i % 5 - 2, last + i / 5 - 2, last))
}

test "it's exact along each axis, either way, at each quarter turn" {
  size: [Extent; 3] = [5, 6, 7]
  axis = each(vec3(1.0, 0.0, 0.0), vec3(0.0, 1.0, 0.0), vec3(0.0, 0.0, 1.0))
  middle = vec3(2.0, 3.0, 3.0)
  away = axis.scale(each(4.0, -4.0))
  layout = plan_for([middle - away, middle + away], radius: 4.0, roll: 90.0 * F64(each(0..4)))

  // The nine sections have each of the scan's voxels once, and nothing else.
  var levels = List<u16>()
  for station in 0..9 {
    for sample in cut_noise(noise_scan(size), layout, :section(station)).samples {
      if sample is :clear(level) { levels.push(level) }
    }
  }

  voxels = List.filled_by(5 * 6 * 7, i => noise_at(size, i % 5, i / 5 % 6, i / 30))
  expect levels.sorted() == voxels.sorted()
}

test "where slices are far apart, the pixels that land on them are exact" {
  size: [Extent; 3] = [4, 4, 31]
  scan = Scan { ..noise_scan(size), spacing: vec3(0.3, 0.3, 0.7) }
  layout = plan_for(
    [vec3(3.0, 0.0, 15.0), vec3(3.0, 3.0, 15.0)],
    radius: 10.5,
    pitch: 0.3,
    spacing: scan.spacing,
  )
  lengthwise = cut_noise(scan, layout, :lengthwise)
  for y in 0..4 {
    for k in 0..=10 { expect lengthwise.at(y, 7 * k) == stored(size, 3, y, 3 * k) }
  }
}

// Each coordinate is rounded to 1/32,768 of a voxel, which moves a level by at most 1.
fn expect_near(sample: Sample, interpolated: F64?) {
  if interpolated is some(exact) {
    expect sample is :clear(level) and (F64(level) - exact).abs() <= 3.5
  } else {
    expect sample == :missing
  }
}

test "a curved cut agrees with plain interpolation, and its sections with its columns" {
  size: [Extent; 3] = [80, 40, 30]
  scan = Scan { ..noise_scan(size), spacing: vec3(0.5, 0.6, 0.9) }
  points = [
    vec3(-3.0, 4.1, 2.2),
    vec3(30.0, 25.0, 9.0),
    vec3(60.0, 28.0, 22.0),
    vec3(85.0, 9.0, 27.0),
  ]
  layout = plan_for(points, radius: 7.0, pitch: 0.45, roll: 25.0, spacing: scan.spacing)
  lengthwise = cut_noise(scan, layout, :lengthwise)
  for index in 0..layout.station_count() by 9 {
    station = layout.track.station(index)
    for i, sample in cut_noise(scan, layout, :section(index)).samples {
      (x, y) = (i % 31, i / 31)
      offset = station.right.scale(F64(x - 15)) + station.down.scale(F64(y - 15))
      expected = interpolate_noise(size, (station.center + offset.scale(0.45)).over(scan.spacing))
      expect_near(sample, expected)

      // A section's middle column is in the lengthwise picture too.
      if x == 15 { expect_near(lengthwise.at(index, y), expected) }
    }
  }
}

// How many times each part of the file is read, for 48 rows of a picture or as many as it has.
fn read_counts(scan: Scan, layout: Plan, view: View, first_row: Size = 0) -> List<Int> {
  var reads = Map<Int, Int>()
  rows = layout.rows(view)
  _ = sample_band(
    scan,
    layout,
    [rows[first_row..].first_items(48)],
    (at, edit _buffer) => reads.increment(at),
  )
  reads.values()
}

fn most_reads(scan: Scan, layout: Plan, view: View) -> Int {
  read_counts(scan, layout, view).max() else panic("the rows cross the scan")
}

test "a wide slanted picture reads each brick only a few times" {
  size: [Extent; 3] = [2, 1200, 1200]
  scan = noise_scan(size)
  layout = plan_for([vec3(0.0, 600.0, 600.0), vec3(1.0, 600.0, 600.0)], radius: 600.0, roll: 45.0)
  counts = read_counts(scan, layout, :section(0), first_row: 580)

  // A slice is in two bricks at most.
  expect counts.size > 1000 and counts.all(count => count <= 2)
}

test "and so does one with a pixel for every five voxels" {
  scan = noise_scan([64, 1400, 1])
  layout = plan_for([vec3(0.0, 700.0, 0.0), vec3(63.0, 700.0, 0.0)], radius: 700.0, pitch: 5.0)
  expect most_reads(scan, layout, :lengthwise) <= 4
}

test "and so does a straight cut at any slant, with pixels and voxels of any size" {
  spacing = each(vec3(1.0, 1.0, 1.0), vec3(0.1, 0.1, 0.3))
  scan = Scan { ..noise_scan([4000, 4000, 4000]), spacing }
  voxels_per_pixel = each(0.5, 1.0, 2.0, 3.0, 4.5, 8.0, 13.0)
  heading = each(vec3(1.0, 0.0, 0.0), vec3(0.0, 0.0, 1.0), vec3(0.8, 0.36, 0.48))
  middle = vec3(2000.0, 2000.0, 2000.0)
  end = middle + heading.scale(16.0 * voxels_per_pixel)
  pitch = voxels_per_pixel * spacing.x
  layout = plan_for(
    [middle, end],
    radius: 150.0 * pitch,
    pitch: pitch,
    roll: each(0.0, 45.0),
    spacing: scan.spacing,
  )
  expect most_reads(scan, layout, :lengthwise) <= 4
}

test "sections that are cut together are the same as those that are cut singly" {
  // The path crosses itself and leaves the scan, and the sections have several bands.
  scan = noise_scan([90, 50, 40])
  flat = [(20.0, 30.0), (55.0, 30.0), (66.0, 45.0), (52.0, 56.0), (40.0, 40.0), (35.0, 15.0)]
  layout = plan_for(flat.map(((x, y)) => vec3(x, y, 17.3)), radius: 30.0, pitch: 2.0, roll: 30.0)
  stations: List<Size> = List.filled_by(12, i => 5 * i)
  singly = stations.map(station => cut_noise(scan, layout, :section(station)))
  is_same = noise_sections(scan, layout, stations) == singly
  expect is_same
}

test "sections are only cut together while they're few and small" {
  scan = noise_scan([9, 9, 9])
  for (pitch, reach, count) in [
    (1.0, 0, 128),
    (0.1, 450, 10),
    (1.0, 450, 10),
    (5.0, 450, 2),
    (1.0, 8191, 1),
  ] {
    layout = plan_for([Vec3.zero(), vec3(8.0, 0.0, 0.0)], radius: F64(reach) * pitch, pitch: pitch)
    expect sections_at_once(scan, layout) == count
  }
}

test "a cut that doesn't fit fixed point is refused" {
  scan = noise_scan([2, 2, 2])
  layout = plan_for([vec3(1e9, 0.0, 0.0), vec3(1e9, 0.0, 1.0)], radius: 1.0)
  expect cut_noise(scan, layout, :lengthwise) fails plan.Problem.too_far
}

test "past the center of a tight bend, what's inside the scan is hatched" {
  // The bend has a radius of 7.5, and its center is 2.5 voxels from the scan's edge at y = 20.
  scan = noise_scan([60, 21, 9])
  points = List.filled_by(17, i => {
    angle = F64(5 * i - 40).to_radians()
    vec3(30.0 + 7.5 * angle.sin(), 17.5 - 7.5 * angle.cos(), 4.0)
  })

  layout = plan_for(points, radius: 12.0, pitch: 0.2)
  middle = layout.station_count() / 2
  section = cut_noise(scan, layout, :section(middle))
  lengthwise = cut_noise(scan, layout, :lengthwise)
  expect layout.track.station(middle).down.dot(vec3(0.0, 1.0, 0.0)).abs() > 0.99

  // The path is in row 60, and there are five rows to a millimeter.
  [outside_bend, before_center, past_center, past_edge] = [-9, 7, 8, 11].map(mm => {
    y = 60 + 5 * mm
    [section.at(60, y), section.at(50, y), lengthwise.at(middle, y)]
  }) else panic("there are 4")

  expect outside_bend.all(sample => sample is :clear(_))
  expect before_center.all(sample => sample is :clear(_))
  expect past_center.all(sample => sample is :hatched(_))
  expect past_edge.all(sample => sample is :missing)
}

test "each band of a tall picture has its own rows' marks" {
  // The path is a loop that crosses itself, so the marks differ from row to row in both views.
  scan = noise_scan([90, 90, 40])
  flat = [(20.0, 30.0), (55.0, 30.0), (66.0, 45.0), (52.0, 56.0), (40.0, 40.0), (35.0, 15.0)]
  points = List.filled_by(6, i => vec3(flat[i].0, flat[i].1, 17.0 + F64(i)))
  layout = plan_for(points, radius: 14.0, pitch: 0.25, roll: 30.0)
  view = each(View.lengthwise, View.section(70))
  picture = cut_noise(scan, layout, view)
  expect picture.samples.any(s => s is :clear(_)) and picture.samples.any(s => s is :hatched(_))
  for r in 0..layout.row_count(view) {
    row = layout.row(view, r)
    var marks = List.filled(layout.row_size(), false)
    Suspects.new(layout, row.station).mark_row(layout, row, index => marks[index] = true)
    for i, is_marked in marks {
      sample = if view is :lengthwise { picture.at(r, i) } else { picture.at(i, r) }
      expect sample is :missing or (sample is :hatched(_)) == is_marked
    }
  }
}
