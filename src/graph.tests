import ./read_back { hatch_orange }

fn marks_for(levels: [u16], format: Format) -> List<Int> {
  Graph.fitting(levels.map(level => Sample.clear(level)) + [Sample.missing], format).marks()
}

test "the scale has round densities, and at least two" {
  expect marks_for([2100, 30400], :uint16) == [0, 5000, 10000, 15000, 20000, 25000, 30000, 35000]
  expect marks_for([32765, 32769], :int16) == [-3, -2, -1, 0, 1]
  expect marks_for([7, 7], :uint8) == [7, 8]
  expect marks_for([], :uint8) == [0, 50, 100, 150, 200, 250, 300]
}

// Draws a graph that's nine rows tall. The line is #, missing is m, and hatching is h.
fn drawn(columns: [Sample]) -> Text {
  var canvas = Canvas.new(columns.size, 9, [1, 2, 3])
  Graph.fitting(columns, :uint8).draw(columns, edit canvas, 0, 0, 9)
  var text = ""
  for y in 0..9 {
    for x in 0..columns.size {
      color = canvas.color_at(x, y)
      symbols: [(Color, Str); 5] = [
        (line_color, "#"),
        (shading.missing_color, "m"),
        (hatch_orange, "h"),
        ([64, 36, 0], "h"),
        ([0, 0, 0], "."),
      ]
      text.add(symbols.first_where(symbol => symbol.0 == color)?.1 else "?")
    }

    text.add("\n")
  }

  text
}

test "the line runs through hatched columns, and breaks at missing ones" {
  columns: List<Sample> = [
    :clear(0),
    :clear(40),
    :hatched(30),
    :clear(30),
    :missing,
    :clear(10),
    :missing,
    :clear(40),
  ]
  expect drawn(columns) == """
    .#h.m.m#
    .##.m.m.
    .###m.m.
    .#h.m.m.
    ##h.m.m.
    #.h.m.m.
    #.h.m#m.
    #.h.m.m.
    #.h.m.m.

    """
}

test "whatever the densities, the line is unbroken, and hides no column's color" (
  columns: List<Sample>,
  is_signed: Bool,
) {
  format = if is_signed { Format.int16 } else { Format.uint16 }
  graph = Graph.fitting(columns, format)
  var canvas = Canvas.new(columns.size, 40, [1, 2, 3]), before = List<Int>()
  graph.draw(columns, edit canvas, 0, 0, 40)
  for x, column in columns {
    line = List.filled_by(40, y => y).filter(y => canvas.color_at(x, y) == line_color)
    if column.level() is some(level) {
      share = F64(graph.high - format.density(level)) / F64(graph.high - graph.low)
      expect line.any(y => (F64(y) - 39.0 * share).abs() <= 0.500001) and line.size <= 21
      expect before.is_empty() or before.any(y => line.has(y))
    } else {
      expect line.is_empty()
    }

    before = line
  }
}
