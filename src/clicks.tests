import vectors { vec3 }

// Takes places along the x axis, one on each line, and returns the lines that are skipped.
fn skipped_along_x(places: [F64], spacing: F64 = 1.0) -> List<Int> {
  points = List.filled_by(places.size, i => {
    Point { place: vec3(places[i] * spacing, 0.0, 0.0), line: i + 1 }
  })

  sift(points).skipped_lines.sorted()
}

test "exactly a tenth isn't too near, at any spacing or place, and a little less is" (
  digits: u8,
  start: u16,
) {
  spacing = F64.from_decimal(Int(digits) + 1, each(-3, -1))
  from = F64(start) / 10.0
  for (along, skipped) in [(1.0, 0), (0.999999, 1), (19.0, 0), (19.000001, 1)] {
    expect skipped_along_x([from, from + along, from + 20.0], spacing).size == skipped
  }
}

test "an exact repeat isn't counted, and doesn't lower the usual gap" {
  expect skipped_along_x([0.0, 0.0, 2.0, 2.0, 41.0, 41.0]) == [3]
}

test "a point is measured from the last one kept" {
  expect skipped_along_x([0.0, 2.0, 4.0, 6.0, 120.0]) == [2, 4]
}

test "the last point displaces each kept point that's too near it" {
  expect skipped_along_x([0.0, 100.0, 104.0, 102.0]) == [2, 3]
}

test "the usual gap is worked out once" {
  expect skipped_along_x([0.0, 1.0, 4.0, 100.0]) == [2]
  expect skipped_along_x([0.0, 4.0, 100.0]) == [2]
}

test "nothing is skipped from a path that's too short or too long to measure" {
  expect skipped_along_x([]) == []
  expect skipped_along_x([1.0, 1.0]) == []
  expect skipped_along_x([0.0, 1e154, -1e154, 5.0]) == []
}

// A few places far apart, each with some near it, so that points repeat, cluster and double back.
type Cluster = Int where 0 <= it <= 2
type Nudge = Int where -2 <= it <= 2

// The rule as the owner worded it. It returns the lines that are kept, and those that are skipped.
fn plain_rule(points: [Point]) -> (List<Int>, List<Int>) {
  apart = List.filled_by(points.size, i => {
    points.map(other => (other.place - points[i].place).length())
  })

  remaining = List.filled_by(points.size, i => i).filter(i => i == 0 or apart[i - 1][i] > 0.0)
  gaps = List.filled_by(max(remaining.size - 1, 0), n => apart[remaining[n]][remaining[n + 1]])

  // Ten gaps are compared with their mean, without dividing, so whole numbers tie exactly.
  is_too_near = apart.map(row => row.map(gap => 10.0 * gap * F64(gaps.size) < gaps.sum() - 1e-9))

  var kept = List<Int>()
  for n, i in remaining {
    if n == remaining.size - 1 {
      while kept.last() is some(earlier) and earlier > 0 and is_too_near[earlier][i] {
        _ = kept.pop()
      }
    } else if kept.last() is some(earlier) and is_too_near[earlier][i] {
      continue
    }

    kept.push(i)
  }

  skipped = remaining.filter(i => not kept.has(i))
  (kept.map(i => points[i].line), skipped.map(i => points[i].line))
}

test "any points are sifted as the plain rule says" (places: List<(Cluster, Nudge, Nudge)>) {
  points = List.filled_by(places.size, i => {
    (cluster, along, aside) = places[i]
    Point { place: vec3(F64(30 * cluster + along), 0.0, F64(aside)), line: 2 * i + 1 }
  })

  sifted = sift(points)
  expect (sifted.kept.map(point => point.line), sifted.skipped_lines.sorted()) == plain_rule(points)
  expect sifted.kept.all(point => points.has(point))
}
