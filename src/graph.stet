// Plots a profile's densities, with one column of pixels for each of its columns.
import ./canvas { Canvas, Color }
import ./sampler { Sample }
import ./scan { Format }
import ./shading { Shades, Window }
import ./ticks

pub const line_color: Color = [240, 250, 255]

// The densities span at most this many steps, before they're rounded outward to whole steps.
const max_steps = 6

// The scale runs from the density `low` in the bottom row to `high` in the top one, and both are
// multiples of `step`.
pub data Graph { low: Int, high: Int, step: Int, format: Format }

// If every column is missing, the scale covers all that the format can store.
pub fn Graph.fitting(columns: [Sample], format: Format) -> Graph {
  levels = columns.filter_map(column => column.level())
  lowest = format.density(levels.min() else 0)
  highest = format.density(levels.max() else format.highest_level)
  round = ticks.Round.at_least(max(F64(highest - lowest) / F64(max_steps), 1.0))
  step = round.times(1).to_int() else panic("densities are small")
  low = lowest.floor_div(step) * step
  Graph { low, high: max(highest.ceil_div(step) * step, low + step), step, format }
}

// The densities to label.
pub fn Graph.marks(self) -> List<Int> {
  List.filled_by((@high - @low) / @step + 1, i => @low + i * @step)
}

// The nearest row, counting from the top.
pub fn Graph.row_of(self, density: Int, height: Size) -> Int {
  range = @high - @low
  ((@high - density) * (height - 1) + range / 2) / range
}

pub fn Graph.draw(self, columns: [Sample], edit canvas: Canvas, left: Int, top: Int, height: Size) {
  // Behind the line, each column is painted as a black sample of its kind would be.
  shades = Shades.new(Window { black: 0, white: 255 }, :uint8)
  for y in 0..height {
    canvas.paint_run(left, top + y, columns.size, x => shades.color(darkened(columns[x]), x, y))
  }

  // In each column, the line reaches halfway to each neighbor that has a density.
  rows = columns.map(column => column.level().map(level => @row_of(@format.density(level), height)))
  for x, own in rows {
    row = own else continue
    var first = row, last = row
    for neighbor in rows[max(x - 1, 0)..min(x + 2, rows.size)] {
      halfway = (row + (neighbor else continue)) / 2
      (first, last) = (min(first, halfway), max(last, halfway))
    }

    canvas.fill(left + x, top + first, 1, last - first + 1, line_color)
  }
}

fn darkened(column: Sample) -> Sample {
  match column {
    :missing => :missing
    :clear(_) => :clear(0)
    :hatched(_) => :hatched(0)
  }
}
