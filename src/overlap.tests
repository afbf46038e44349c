import random
import vectors { vec3 }
import ./fixtures { plan_for }
import ./plan { View }
import ./track

fn marks_by(suspects: Suspects, layout: Plan, row: Row) -> List<Bool> {
  var marks = List.filled(layout.row_size(), false)
  suspects.mark_row(layout, row, index => marks[index] = true)
  marks
}

data Pixel { station: Size, index: Int, point: Vec3<F64>, is_marked: Bool }

fn pixels_of(layout: Plan, view: View) -> List<Pixel> {
  var pixels = List<Pixel>()
  for number in 0..layout.row_count(view) {
    row = layout.row(view, number)
    for index, is_marked in marks_by(Suspects.new(layout, row.station), layout, row) {
      point = row.start + row.step.scale(F64(index))
      pixels.push(Pixel { station: row.station, index, point, is_marked })
    }
  }

  pixels
}

// It sets out along x and curls toward y, which is down in the lengthwise picture.
fn arc(radius: F64, degrees: Int) -> List<Vec3<F64>> {
  List.filled_by(degrees / 5 + 1, i => {
    angle = F64(5 * i).to_radians()
    vec3(radius * angle.sin(), radius - radius * angle.cos(), 0.0)
  })
}

// Two straight legs along x, which are `apart` from each other in y.
fn hairpin(apart: F64) -> List<Vec3<F64>> {
  leg = List.filled_by(16, i => F64(5 * i - 80))
  leg.map(x => vec3(x, 0.0, 0.0))
    + arc(apart / 2.0, 180)
    + leg.reversed().map(x => vec3(x, apart, 0.0))
}

test "a straight path, or a bend that's wider than the cut, has nothing marked" {
  points = each([vec3(1.0, 2.0, 3.0), vec3(30.0, -20.0, 11.0)], arc(13.0, 300))
  layout = plan_for(points, radius: 12.0)
  expect not pixels_of(layout, each(View.lengthwise, View.section(9))).any(pixel => pixel.is_marked)
}

test "a tight bend is marked from its center outward" {
  for pixel in pixels_of(plan_for(arc(7.5, 120), radius: 12.0), :lengthwise) {
    expect pixel.is_marked == (pixel.index - 12 >= 8)
  }
}

test "both legs of a hairpin are marked where they overlap, though they're straight there" {
  layout = plan_for(hairpin(18.0), radius: 12.0)
  on_legs = pixels_of(layout, :lengthwise).filter(p => -79.0 < p.point.x < -20.0)
  expect on_legs.size > 2900
  for pixel in on_legs { expect pixel.is_marked == (5.5 < pixel.point.y < 12.5) }
}

test "a coil is marked only if its turns come within reach of each other" {
  (rise, does_touch) = each((6.0, true), (16.0, false))
  points = arc(20.0, 450)
  coil = List.filled_by(points.size, i => points[i] + vec3(0.0, 0.0, rise * F64(i) / 72.0))
  expect pixels_of(plan_for(coil, radius: 5.0), :section(10)).any(pixel => pixel.is_marked)
    == does_touch
}

// The plain version moves a square along the whole path in fine steps, and looks for a second time
// that it passes over the point, or for a backward pass.
fn is_passed_again(fine: [Frame], own: Int, point: Vec3<F64>, half: F64) -> Bool {
  for i in 1..fine.size {
    before = (point - fine[i - 1].center).dot(fine[i - 1].forward)
    offset = point - fine[i].center
    after = offset.dot(fine[i].forward)
    if i == own or i == own + 1 {
      if after > before { return true }
    } else if before * after <= 0.0 {
      if max(offset.dot(fine[i].right).abs(), offset.dot(fine[i].down).abs()) <= half {
        return true
      }
    }
  }

  false
}

test "the marks agree with a plain version" {
  var rng = random.new(u64(each(0..12)))
  points = List.filled_by(4, i => {
    vec3(8.0 * F64(i), 0.0, 0.0) + vec3(rng.float(), rng.float(), rng.float()).scale(24.0)
  })

  layout = plan_for(points, radius: 10.0, roll: 20.0)
  finer = track.trace(points, 1.0 / 32.0, 20.0)
  fine = run_out(finer.frames[..finer.stations[32 * (layout.station_count() - 1)] + 1], 0.5)
  pixels = pixels_of(layout, :lengthwise) + pixels_of(layout, :section(layout.station_count() / 2))
  wrong = pixels.count(
    p => p.is_marked != is_passed_again(fine, 1 + finer.stations[32 * p.station], p.point, 10.5)
  )
  expect wrong == 0
}

// Counts the times that the moving square goes right through a point: from half a pixel or more on
// one side of it to as far on the other. Less than that can come and go between two frames.
fn full_passes(fine: [Frame], point: Vec3<F64>, half: F64) -> Int {
  var passes = 0, side = 0.0, was_covered = true
  for i in 1..fine.size {
    offset = point - fine[i].center
    ahead = offset.dot(fine[i].forward)
    if ahead * (point - fine[i - 1].center).dot(fine[i - 1].forward) <= 0.0 {
      for frame in fine[i - 1..=i] {
        across = [frame.right, frame.down].map(axis => (point - frame.center).dot(axis).abs())
        if across.any(far => far > half) { was_covered = false }
      }
    }

    if ahead.abs() >= 0.5 {
      if ahead * side < 0.0 and was_covered { passes += 1 }
      (side, was_covered) = (ahead, true)
    }
  }

  passes
}

// Carries the square straight on for this far past each end of the path.
fn run_out(frames: [Frame], distance: F64) -> List<Frame> {
  (first, last) = (frames[0], frames[frames.size - 1])
  before = Frame { ..first, center: first.center - first.forward.scale(distance) }
  after = Frame { ..last, center: last.center + last.forward.scale(distance) }
  [before] + frames + [after]
}

// Returns how many of a section's pixels are passed through more than once.
fn expect_marks_on_tangle(seed: u64) -> Int {
  var rng = random.new(seed)
  points = List.filled_by(5, _ => vec3(rng.float(), rng.float(), 0.5 * rng.float()).scale(30.0))
  finer = track.trace(points, 1.0 / 32.0, 20.0) catch :turns_back { return 0 }
  layout = plan_for(points, radius: 8.0, roll: 20.0)
  fine = finer.frames[..finer.stations[32 * (layout.station_count() - 1)] + 1]
  pixels = pixels_of(layout, :section(rng.below(layout.station_count())))

  // The sections at the ends show half a pixel beyond them, so a pass there has to count too.
  swept = run_out(fine, 1.0)
  repeated = pixels.filter(pixel => full_passes(swept, pixel.point, 8.25) > 1)
  expect repeated.all(pixel => pixel.is_marked)
  repeated.size
}

test "on a tangled path, whatever the square goes through twice is marked" (seed: u64) {
  _ = expect_marks_on_tangle(seed)
}

test "and so it is at kinks that are far smaller than a pixel" {
  seeds: List<u64> = [31, 21916, 25238, 30309, 36663, 5934153320353568834, 4643572319882706804]
  expect seeds.sum(seed => expect_marks_on_tangle(seed)) > 300
}

// Far from the path, a wobble of a degree moves the square by several pixels. Sections are only
// ever cut at stations, so this goes by those alone.
test "in a wide cut along a wobbly path, whatever the sections go through twice is marked" (
  seed: u64,
) {
  var rng = random.new(seed)
  gap = 1.0 + 5.0 * rng.float()
  points = List.filled_by(12, i => vec3(F64(i), 0.02 * rng.float(), 0.02 * rng.float()).scale(gap))
  layout = plan_for(points, radius: 400.0, roll: 20.0)
  shown = run_out(List.filled_by(layout.station_count(), i => layout.track.station(i)), 1.0)
  for station in 0..layout.station_count() {
    row = layout.row(:section(station), rng.below(layout.row_size()))
    for index, is_marked in marks_by(Suspects.new(layout, station), layout, row) {
      expect is_marked or full_passes(shown, row.start + row.step.scale(F64(index)), 400.25) < 2
    }
  }
}

// This doesn't use the rule. Two columns that are far apart along the path, with a pixel each in
// the same place, would have someone count the layer there twice.
test "wherever the lengthwise picture comes back to the same place, it's marked" {
  points = each(
    [(0.0, 0.0), (30.0, 0.0), (40.0, 6.0), (30.0, 12.0), (0.0, 14.0)],
    [(0.0, 0.0), (40.0, 0.0), (55.0, 20.0), (35.0, 30.0), (20.0, 10.0), (15.0, -20.0)],
    [(0.0, 0.0), (18.0, 0.0), (22.0, 0.0), (26.0, 0.0), (28.0, 2.0), (28.0, 6.0), (28.0, 30.0)],
  )

  layout = plan_for(points.map(((x, y)) => vec3(x, y, 0.0)), radius: 10.0)
  inner = pixels_of(layout, :lengthwise).filter(p => 0 < p.index < 20)
  var pairs = 0
  for a in inner {
    for b in inner {
      if b.station > a.station + 12 and (a.point - b.point).length() < 0.5 {
        expect a.is_marked and b.is_marked
        pairs += 1
      }
    }
  }

  expect pairs > 0
}

test "the first section is marked where the last one shows its material again" {
  // The legs end level with each other, so the two sections are a fraction of a pixel apart.
  layout = plan_for(hairpin(11.6), radius: 10.0)
  last = layout.station_count() - 1
  expect (layout.track.station(last).center.x - layout.track.station(0).center.x).abs() < 0.25
  for station in [last, 0] {
    expect pixels_of(layout, :section(station)).count(pixel => pixel.is_marked) == 9 * 21
  }
}

test "sections that overlap only at their corners are marked there" {
  // Rolled by 45 degrees, the legs' squares are `shift` pixels apart along both of their sides.
  (shift, corner_pixels) = each((12.3, 9), (14.3, 1), (14.7, 0))
  apart = shift * (2.0).sqrt()
  pitch = each(0.125, 1.0, 8.0)
  points = hairpin(apart).map(point => point.scale(pitch))
  layout = plan_for(points, radius: 7.0 * pitch, pitch: pitch, roll: 45.0 + 90.0 * F64(each(0..4)))
  for (station, other_leg) in [(20, apart), (layout.station_count() - 20, 0.0)] {
    pixels = pixels_of(layout, :section(station))
    expect pixels.count(pixel => pixel.is_marked) == corner_pixels
    for pixel in pixels {
      from_other = (pixel.point.y / pitch - other_leg).abs() + (pixel.point.z / pitch).abs()
      expect pixel.is_marked == (from_other < 7.5 * (2.0).sqrt())
    }
  }
}

type PitchPower = Int where -4 <= it <= 4

// A path through six points in a flat box that's 60 pixels wide, with any roll.
fn tangle(edit rng: random.Rng, power: PitchPower, reach_below: Int) -> Plan {
  pitch = (2.0).powi(power)
  points =
    List.filled_by(6, _ => vec3(rng.float(), rng.float(), 0.3 * rng.float()).scale(60.0 * pitch))
  roll = 360.0 * rng.float()
  plan_for(points, F64(rng.below(reach_below)) * pitch, pitch, roll)
}

test "on a tangled path, skipping slabs loses no mark" (seed: u64, power: PitchPower) {
  var rng = random.new(seed)
  layout = tangle(edit rng, power, reach_below: 6) catch :turns_back { return }
  for station in 0..layout.station_count() by 5 {
    own = layout.track.stations[station]
    slabs = List.filled_by(layout.track.frames.size + 1, i => i - 1)
    all = Suspects { station, slabs: slabs.filter(slab => slab != own and slab + 1 != own) }
    for index in [0, layout.reach, 2 * layout.reach] {
      row = layout.row(:section(station), index)
      expect marks_by(Suspects.new(layout, station), layout, row) == marks_by(all, layout, row)
    }
  }
}

test "nor does narrowing them to a core, in a cut of any width" (seed: u64, power: PitchPower) {
  var rng = random.new(seed)
  layout = tangle(edit rng, power, reach_below: 40) catch :turns_back { return }
  reach = rng.below(min(layout.reach, 5) + 1)
  (first, last) = (layout.reach - reach, layout.reach + reach)
  for station in 0..layout.station_count() by 3 {
    all = Suspects.new(layout, station)
    var narrowed = copy all
    narrowed.narrow_to(layout, reach)
    for index in [first, layout.reach, last] {
      row = layout.row(:section(station), index)
      expect marks_by(narrowed, layout, row)[first..=last]
        == marks_by(all, layout, row)[first..=last]
    }
  }
}

test "a core has few suspects, though the square is crossed by the whole bend" {
  // The square reaches past the bend's center, but not to its far side.
  layout = plan_for(arc(100.0, 300), radius: 150.0)
  var suspects = Suspects.new(layout, 100)
  expect suspects.slabs.size > 400
  suspects.narrow_to(layout, 10)
  expect suspects.slabs.size <= 4
}

// Nor does this use the rule. The path loops round and passes over itself, at a slant.
test "wherever two sections have a pixel in the same place, it's marked" {
  (rise, roll) = each((5.0, 0.0), (9.0, 30.0), (13.5, 45.0))
  flat = [(0.0, 0.0), (40.0, 0.0), (58.0, 20.0), (40.0, 34.0), (22.0, 12.0), (2.0, -12.0)]
  points = List.filled_by(6, i => vec3(flat[i].0, flat[i].1, rise * F64(i) / 4.0))
  layout = plan_for(points, radius: 7.0, roll: roll)
  var by_place = Map<List<Int>, List<Pixel>>(), pairs = 0
  for station in 0..layout.station_count() {
    for i, pixel in pixels_of(layout, :section(station)) {
      if not (0 < i / 15 < 14 and 0 < pixel.index < 14) { continue }
      parts = [pixel.point.x, pixel.point.y, pixel.point.z]
      place = parts.map(part => (2.0 * part).floor().to_int() else panic("it's small"))
      edit there = by_place.get_or_insert(place, [])
      for earlier in there {
        if station > earlier.station + 12 {
          expect earlier.is_marked and pixel.is_marked
          pairs += 1
        }
      }

      there.push(pixel)
    }
  }

  expect pairs > 0
}
