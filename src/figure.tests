import vectors { Vec3, vec3 }
import ./shading { Window }
import ./track

const white: Color = [255, 255, 255]

fn straight(columns: Size, reach: Size, pitch: F64) -> Plan {
  end = vec3(0.0, 0.0, (F64(columns) - 0.5) * pitch)
  Plan.new(track.trace([Vec3.zero(), end], pitch, 0.0), pitch, F64(reach) * pitch)
}

fn white_cut(width: Size, height: Size) -> Cut {
  Cut { width, height, samples: List.filled(width * height, Sample.found(255)) }
}

fn plain_shades() -> Shades { Shades.new(Window { black: 0, white: 255 }, :uint8) }

// The columns of the cut that have this color in a row of the canvas.
fn Figure.columns_in(self, y: Int, color: Color) -> List<Int> {
  columns = List.filled_by(@canvas.width, x => x - @left)
  columns.filter(column => @canvas.color_at(@left + column, y) == color)
}

test "the lengthwise ruler counts from the first point, and the sections are marked" {
  // With pixels of 0.4 mm, there's a tick each 10 mm and a label each 50.
  figure = lengthwise(white_cut(130, 61), straight(130, 30, 0.4), plain_shades(), [0, 40, 129])
  expect figure.columns_in(figure.top + 61, ink) == [0, 25, 50, 75, 100, 125]
  expect figure.columns_in(figure.top + 61 + long_tick - 1, ink) == [0, 125]
  expect figure.columns_in(figure.top - 1, marker_ink) == [0, 40, 129]
}

test "a section's rulers count from the path" {
  figure = section(white_cut(61, 61), straight(9, 30, 0.4), plain_shades(), 1, 3)
  expect figure.columns_in(figure.top + 61, ink) == [5, 30, 55]
  rows = List.filled_by(61, y => y)
  expect rows.filter(y => figure.canvas.color_at(figure.left - 1, figure.top + y) == ink)
    == [5, 30, 55]
}

test "at any size, the margins fit what's in them and hide no sample" {
  (columns, reach) = each((1, 0), (400, 1), (3, 60), (2, 260))
  layout = straight(columns, reach, each(1e-9, 0.0123, 1.0, 1e9))
  cut = white_cut(columns, layout.row_size())
  for figure in [
    lengthwise(cut, layout, plain_shades(), layout.section_stations(layout.pitch)),
    section(cut, layout, plain_shades(), 1234567890, columns - 1),
  ] {
    for y in 0..cut.height {
      for x in 0..columns {
        expect figure.canvas.color_at(figure.left + x, figure.top + y) == white
      }
    }
  }
}
