// Smooths a profile with a running mean, in a time that doesn't depend on how far the mean reaches.
import ./plan { Plan }
import ./profile { Smoothed, mean }
import ./sampler { Sample }
import ./scan { Level }

// The sum of some columns' levels, and how many of those columns have one.
data Tally { total: Int, count: Int }

// `distance` is in millimeters. One that's longer than the path reaches every column.
pub fn over(columns: [Sample], distance: F64, plan: Plan) -> Smoothed {
  Smoothed { distance, columns: smooth(columns, plan.columns_within(distance) else columns.size) }
}

// Each column keeps its state, and gets the mean of the levels that are `reach` columns or fewer
// from it. A clear column's mean stops at the ends of its stretch, or a layer could be made of
// hatched material, or be measured across a gap.
fn smooth(columns: [Sample], reach: Size) -> List<Sample> {
  tallies = running_tallies(columns)
  var smoothed = List<Sample>(), stretch_first = 0, stretch_end = 0
  for at, column in columns {
    (first, end) = (max(at - reach, 0), min(at + reach + 1, columns.size))
    match column {
      :missing => smoothed.push(:missing)
      :repeated(_) => smoothed.push(:repeated(mean_between(tallies[first], tallies[end])))
      :found(_) => {
        if at >= stretch_end {
          (stretch_first, stretch_end) = (at, end_of_stretch(columns, at))
        }

        (from, to) = (max(first, stretch_first), min(end, stretch_end))
        smoothed.push(:found(mean_between(tallies[from], tallies[to])))
      }
    }
  }

  smoothed
}

// The tally at each index is of all the columns before that one.
fn running_tallies(columns: [Sample]) -> List<Tally> {
  var tallies: List<Tally> = [Tally { total: 0, count: 0 }], total = 0, count = 0
  for column in columns {
    if column.level() is some(level) { (total, count) = (total + level, count + 1) }
    tallies.push(Tally { total, count })
  }

  tallies
}

fn mean_between(start: Tally, end: Tally) -> Level {
  mean(end.total - start.total, end.count - start.count)
}

// The first column from `from` on that isn't clear, or the profile's end.
fn end_of_stretch(columns: [Sample], from: Size) -> Size {
  var end = from
  while columns.get(end) is some(:found(_)) { end += 1 }
  end
}
