// Samples a whole picture, on all cores.
import cores
import ./bricks { Bricks }
import ./overlap { Suspects }
import ./plan { Plan, Row, View }
import ./sampler { Sample }
import ./scan { Scan }
import ./stepping { Line, Span }

// Rows are sampled in strips this wide. Where pixels are no larger than voxels, one row of a strip
// crosses under 30 bricks, so they're all still loaded for the next row, however wide the picture.
const strip_size = 256
const bricks_per_core = 64

// The bricks where two bands meet are read twice, so a thinner band isn't worth a core.
const min_band_rows = 48

// The samples of a picture, a row at a time from the top left.
pub data Cut { width: Size, height: Size, samples: List<Sample> }
  where samples.size == width * height

// `read` has to fill its buffer from the given offset in the scan's file, or fail.
pub fn make<E: Copy>(
  scan: Scan,
  plan: Plan,
  view: View,
  read: concurrent fn(Int, edit [u8]) fails E,
) -> Cut {
  rows = List.filled_by(plan.row_count(view), index => plan.row(view, index))
  band_rows = max(rows.size.ceil_div(cores.count()), min_band_rows)
  bands = cores.map(rows.chunks(band_rows).list(), band => sample_band(scan, plan, band, read))
  by_rows = Cut { width: plan.row_size(), height: rows.size, samples: bands.flatten() }
  if view is :lengthwise { by_rows.transposed() } else { by_rows }
}

fn sample_band<E>(
  scan: Scan,
  plan: Plan,
  rows: [Row],
  read: fn(Int, edit [u8]) fails E,
) -> List<Sample> {
  lines = rows.map(row => line_in_voxels(scan, row))
  width = plan.row_size()
  var loaded = Bricks.new(scan, bricks_per_core)
  var samples = List.filled(rows.size * width, Sample.missing)
  for first in 0..width by strip_size {
    span = Span { first, end: min(first + strip_size, width) }
    for i, line in lines {
      sampler.sample_line(line, span, edit loaded, read, edit samples[i * width..(i + 1) * width])
    }
  }

  mark_repeats(plan, rows, edit samples)
  samples
}

fn mark_repeats(plan: Plan, rows: [Row], edit samples: [Sample]) {
  var start = 0
  for at_station in rows.chunks_by(row => row.station) {
    suspects = Suspects.new(plan, at_station[0].station)
    for row in at_station {
      suspects.mark_row(plan, row, index => samples[start + index].mark_repeated())
      start += plan.row_size()
    }
  }
}

fn line_in_voxels(scan: Scan, row: Row) -> Line {
  Line.from_voxels(row.start.over(scan.spacing), row.step.over(scan.spacing))
    else fail plan.Problem.too_far
}

fn Cut.transposed(self) -> Cut {
  var samples = List.filled(@samples.size, Sample.missing)

  // A few rows at a time, so that those being read stay in the processor's cache.
  for top in 0..@height by 32 {
    for x in 0..@width {
      for y in top..min(top + 32, @height) { samples[x * @height + y] = @samples[y * @width + x] }
    }
  }

  Cut { width: @height, height: @width, samples }
}
