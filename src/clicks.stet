// Skips the double clicks among the traced points, since a curve would swing wide to go through
// one, and finds the sharp turns that a stray click would make.
import ./points { Point }

// Lengths such as 0.1 mm aren't exact as floats, and that mustn't make exactly a tenth too near, or
// exactly 45 degrees sharp.
const rounding = 1e-9

// A point that exactly repeats the one before is in neither list.
pub data Clicks { kept: List<Point>, skipped_lines: List<Int> }

// The points have to be in millimeters.
pub fn sift(take points: List<Point>) -> Clicks {
  spec distinct = (old points).deduped_by(point => point.place)
  spec path = result.kept

  // The path runs from the first point to the last.
  claim identical(path.first(), distinct.first()) and identical(path.last(), distinct.last())

  // No point is made up, and none but an exact repeat is left out without being counted.
  claim every point in path {
    any given in distinct { identical(point, given) }
  }

  claim path.size + result.skipped_lines.size == distinct.size

  // The curve never has to go from a point to one that's too near, unless they're its two ends.
  claim if path.size > 2 { are_apart(path, least_gap(distinct)) }

  // If no neighbors are too near, they're all kept.
  claim if distinct.size < 2 or are_apart(distinct, least_gap(distinct)) {
    identical(path, distinct)
  }

  points.dedup_by(point => point.place)
  [first, .., last] = points else return Clicks { kept: points, skipped_lines: [] }
  least = least_gap(points)

  var kept: List<Point> = [first], skipped_lines = List<Int>()
  for i in 1..points.size - 1 {
    invariant kept.size + skipped_lines.size == i and are_apart(kept, least)
    invariant if are_apart(points, least) { identical(kept, points[..i]) }

    point = points[i]
    if distance(kept[kept.size - 1], point) < least {
      skipped_lines.push(point.line)
    } else {
      kept.push(point)
    }
  }

  while kept.size > 1 and distance(kept[kept.size - 1], last) < least {
    invariant kept.size + skipped_lines.size == points.size - 1 and are_apart(kept, least)
    invariant if are_apart(points, least) { identical(kept, points[..points.size - 1]) }

    skipped_lines.push(kept.remove(kept.size - 1).line)
  }

  kept.push(last)
  Clicks { kept, skipped_lines }
}

// The lines of the kept points at which the path turns by more than 45 degrees, in order.
pub fn Clicks.sharp_turn_lines(self) -> List<Int> {
  least_cosine = (45.0).to_radians().cos() - rounding
  var lines = List<Int>()
  for i in 1..@kept.size - 1 {
    point = @kept[i]
    (before, after) = (point.place - @kept[i - 1].place, @kept[i + 1].place - point.place)
    if before.dot(after) < least_cosine * before.length() * after.length() {
      lines.push(point.line)
    }
  }

  lines
}

// Two points are too near if they're less than this apart, which is a tenth of the usual gap.
fn least_gap(points: [Point]) -> F64 {
  require points.size >= 2

  var total = 0.0
  for i in 1..points.size { total += distance(points[i - 1], points[i]) }

  // A path that's too long to measure is left whole, to be refused when it's traced.
  if not total.is_finite() { return 0.0 }
  total / F64(points.size - 1) / 10.0 * (1.0 - rounding)
}

fn distance(from: Point, to: Point) -> F64 { (to.place - from.place).length() }

spec fn are_apart(points: [Point], least: F64) -> Bool {
  every i in 1..points.size { not (distance(points[i - 1], points[i]) < least) }
}
