import random
import vectors { vec3 }
import ./plan { View }
import ./track

fn plan_for(points: [Vec3<F64>], radius: F64, roll: F64 = 0.0) -> Plan {
  Plan.new(track.trace(points, 1.0, roll), 1.0, radius)
}

data Pixel { station: Size, index: Int, point: Vec3<F64>, is_marked: Bool }

fn pixels_of(layout: Plan, view: View) -> List<Pixel> {
  var pixels = List<Pixel>()
  for number in 0..layout.row_count(view) {
    row = layout.row(view, number)
    var marks = List.filled(layout.row_size(), false)
    Suspects.new(layout, row.station).mark_row(layout, row, index => marks[index] = true)
    for index, is_marked in marks {
      point = row.start + row.step.scale(F64(index))
      pixels.push(Pixel { station: row.station, index, point, is_marked })
    }
  }

  pixels
}

// It sets out along x and curls toward y, which is down in the lengthwise picture.
fn arc(radius: F64, degrees: Int) -> List<Vec3<F64>> {
  List.filled_by(degrees / 5 + 1, i => {
    angle = F64(5 * i).to_radians()
    vec3(radius * angle.sin(), radius - radius * angle.cos(), 0.0)
  })
}

test "a straight path, or a bend that's wider than the cut, has nothing marked" {
  points = each([vec3(1.0, 2.0, 3.0), vec3(30.0, -20.0, 11.0)], arc(13.0, 300))
  layout = plan_for(points, 12.0)
  expect not pixels_of(layout, each(View.lengthwise, View.section(9))).any(pixel => pixel.is_marked)
}

test "a tight bend is marked from its center outward" {
  for pixel in pixels_of(plan_for(arc(7.5, 120), 12.0), :lengthwise) {
    expect pixel.is_marked == (pixel.index - 12 >= 8)
  }
}

test "both legs of a hairpin are marked where they overlap, though they're straight there" {
  leg = List.filled_by(12, i => F64(5 * i - 60))
  points =
    leg.map(x => vec3(x, 0.0, 0.0)) + arc(9.0, 180) + leg.reversed().map(x => vec3(x, 18.0, 0.0))
  on_legs = pixels_of(plan_for(points, 12.0), :lengthwise).filter(p => -59.0 < p.point.x < -20.0)
  expect on_legs.size > 1900
  for pixel in on_legs { expect pixel.is_marked == (5.5 < pixel.point.y < 12.5) }
}

test "a coil is marked only if its turns come within reach of each other" {
  (rise, does_touch) = each((6.0, true), (16.0, false))
  points = arc(20.0, 450)
  coil = List.filled_by(points.size, i => points[i] + vec3(0.0, 0.0, rise * F64(i) / 72.0))
  expect pixels_of(plan_for(coil, 5.0), :section(10)).any(pixel => pixel.is_marked) == does_touch
}

// The plain version moves a square along the whole path in fine steps, and looks for a second time
// that it passes over the point, or for a backward pass.
fn is_passed_again(fine: [Frame], own: Int, point: Vec3<F64>, half: F64) -> Bool {
  for i in 1..fine.size {
    before = (point - fine[i - 1].center).dot(fine[i - 1].forward)
    offset = point - fine[i].center
    after = offset.dot(fine[i].forward)
    if i == own or i == own + 1 {
      if after > before { return true }
    } else if before * after <= 0.0 {
      if max(offset.dot(fine[i].right).abs(), offset.dot(fine[i].down).abs()) <= half {
        return true
      }
    }
  }

  false
}

test "the marks agree with a plain version" {
  var rng = random.new(u64(each(0..12)))
  points = List.filled_by(4, i => {
    vec3(8.0 * F64(i), 0.0, 0.0) + vec3(rng.float(), rng.float(), rng.float()).scale(24.0)
  })

  layout = plan_for(points, 10.0, 20.0)
  finer = track.trace(points, 1.0 / 32.0, 20.0)
  fine = finer.frames[..finer.stations[32 * (layout.station_count() - 1)] + 1]
  pixels = pixels_of(layout, :lengthwise) + pixels_of(layout, :section(layout.station_count() / 2))
  wrong = pixels.count(
    p => p.is_marked != is_passed_again(fine, finer.stations[32 * p.station], p.point, 10.5)
  )
  expect wrong == 0
}

// This doesn't use the rule. Two columns that are far apart along the path, with a pixel each in
// the same place, would have someone count the layer there twice.
test "wherever the lengthwise picture comes back to the same place, it's marked" {
  points = each(
    [(0.0, 0.0), (30.0, 0.0), (40.0, 6.0), (30.0, 12.0), (0.0, 14.0)],
    [(0.0, 0.0), (40.0, 0.0), (55.0, 20.0), (35.0, 30.0), (20.0, 10.0), (15.0, -20.0)],
    [(0.0, 0.0), (18.0, 0.0), (22.0, 0.0), (26.0, 0.0), (28.0, 2.0), (28.0, 6.0), (28.0, 30.0)],
  )

  layout = plan_for(points.map(((x, y)) => vec3(x, y, 0.0)), 10.0)
  last = layout.station_count() - 1
  inner = pixels_of(layout, :lengthwise).filter(p => 0 < p.station < last and 0 < p.index < 20)
  var pairs = 0
  for a in inner {
    for b in inner {
      if b.station > a.station + 12 and (a.point - b.point).length() < 0.5 {
        expect a.is_marked and b.is_marked
        pairs += 1
      }
    }
  }

  expect pairs > 0
}
