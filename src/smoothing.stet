// Smooths a profile with a running mean, in a time that doesn't depend on how far the mean reaches.
import ./plan { Plan }
import ./profile { Smoothed, mean }
import ./sampler { Sample }
import ./scan { Level }

// The sum of some columns' levels, and how many of those columns have one.
data Tally { total: Int, count: Int }

spec fn total_before(columns: [Sample], end: Int) -> Int {
  columns[..end.clamp(0, columns.size)].sum(column => Int(column.level() else 0))
}

spec fn count_before(columns: [Sample], end: Int) -> Int {
  columns[..end.clamp(0, columns.size)].count(column => column is not :missing)
}

// Whether it's the mean of the levels that there are in `first..end`, with a half rounded up.
spec fn is_mean(level: Int, columns: [Sample], first: Int, end: Int) -> Bool {
  total = total_before(columns, end) - total_before(columns, first)
  count = count_before(columns, end) - count_before(columns, first)
  -count < 2 * (level * count - total) <= count
}

spec fn is_clear(columns: [Sample], at: Int) -> Bool { columns.get(at) is some(:clear(_)) }

spec fn is_stretch(columns: [Sample], first: Int, end: Int) -> Bool {
  not is_clear(columns, first - 1)
    and not is_clear(columns, end)
    and every at in first..end { is_clear(columns, at) }
}

spec fn is_smoothed(smoothed: Sample, columns: [Sample], at: Int, reach: Int) -> Bool {
  match smoothed {
    :missing => columns.get(at) is some(:missing)
    :hatched(level) =>
      columns.get(at) is some(:hatched(_)) and is_mean(level, columns, at - reach, at + reach + 1)
    :clear(level) => any first in 0..=at {
      any end in at + 1..=columns.size {
        is_stretch(columns, first, end)
          and is_mean(level, columns, max(at - reach, first), min(at + reach + 1, end))
      }
    }
  }
}

// `distance` is in millimeters. One that's longer than the path reaches every column.
pub fn over(columns: [Sample], distance: F64, plan: Plan) -> Smoothed {
  Smoothed { distance, columns: smooth(columns, plan.columns_within(distance) else columns.size) }
}

// Each column keeps its state, and gets the mean of the levels that are `reach` columns or fewer
// from it. A clear column's mean stops at the ends of its stretch, or a layer could be made of
// hatched material, or be measured across a gap.
fn smooth(columns: [Sample], reach: Size) -> List<Sample> {
  claim result.size == columns.size
  claim every at in 0..result.size { is_smoothed(result[at], columns, at, reach) }

  // A smoothing of less than a pixel changes nothing, so it finds the same layers as none.
  claim every at in 0..result.size {
    if reach == 0 { result[at] == columns[at] }
  }

  tallies = running_tallies(columns)
  var smoothed = List<Sample>(), stretch_first = 0, stretch_end = 0
  for at, column in columns {
    invariant smoothed.size == at
    invariant every k in 0..at { is_smoothed(smoothed[k], columns, k, reach) }
    invariant 0 <= stretch_first <= at and stretch_end <= columns.size
    invariant if at < stretch_end {
      is_stretch(columns, stretch_first, stretch_end)
    } else {
      not is_clear(columns, at - 1) or not is_clear(columns, at)
    }

    (first, end) = (max(at - reach, 0), min(at + reach + 1, columns.size))
    match column {
      :missing => smoothed.push(:missing)
      :hatched(_) => smoothed.push(:hatched(mean_between(tallies[first], tallies[end])))
      :clear(_) => {
        if at >= stretch_end {
          (stretch_first, stretch_end) = (at, end_of_stretch(columns, at))
        }

        (from, to) = (max(first, stretch_first), min(end, stretch_end))
        smoothed.push(:clear(mean_between(tallies[from], tallies[to])))
      }
    }
  }

  smoothed
}

// The tally at each index is of all the columns before that one.
fn running_tallies(columns: [Sample]) -> List<Tally> {
  claim result.size == columns.size + 1
  claim every end in 0..result.size {
    result[end].total == total_before(columns, end)
      and result[end].count == count_before(columns, end)
  }

  var tallies: List<Tally> = [Tally { total: 0, count: 0 }], total = 0, count = 0
  for at, column in columns {
    invariant tallies.size == at + 1
    invariant total == total_before(columns, at) and count == count_before(columns, at)

    if column.level() is some(level) { (total, count) = (total + level, count + 1) }
    tallies.push(Tally { total, count })
  }

  tallies
}

fn mean_between(start: Tally, end: Tally) -> Level {
  mean(end.total - start.total, end.count - start.count)
}

// The first column from `from` on that isn't clear, or the profile's end.
fn end_of_stretch(columns: [Sample], from: Size) -> Size {
  claim from <= result <= max(from, columns.size) and not is_clear(columns, result)
  claim every at in from..result { is_clear(columns, at) }

  var end = from
  while columns.get(end) is some(:clear(_)) { end += 1 }
  end
}

proof fn same_columns_add_up_alike(a: [Sample], b: [Sample], first: Int, end: Int) {
  require 0 <= first <= end <= min(a.size, b.size)
  require every k in first..end { a[k] == b[k] }
  claim total_before(a, end) - total_before(a, first)
    == total_before(b, end) - total_before(b, first)
  claim count_before(a, end) - count_before(a, first)
    == count_before(b, end) - count_before(b, first)

  if first < end { same_columns_add_up_alike(a, b, first, end - 1) }
}

// No density gets into a stretch from outside it: two profiles that share one smooth it alike.
pub proof fn a_stretch_stands_alone(
  a: [Sample],
  b: [Sample],
  reach: Size,
  first: Size,
  end: Size,
  at: Size,
) {
  require first <= at < end, is_stretch(a, first, end), is_stretch(b, first, end)
  require every k in first..end { a.get(k) == b.get(k) }
  claim if smooth(a, reach) returns one and smooth(b, reach) returns other { one[at] == other[at] }

  same_columns_add_up_alike(a, b, max(at - reach, first), min(at + reach + 1, end))
}
