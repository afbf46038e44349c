fn row_of(samples: [Sample]) -> Cut { Cut { width: samples.size, height: 1, samples } }

test "the window fits the densities, and ignores what's missing" {
  cut = row_of([:missing, :clear(40), :clear(200), :clear(90)])
  expect Window.fitting(cut, :uint16) == Window { black: 40, white: 200 }
  expect Window.fitting(cut, :int16) == Window { black: -32728, white: -32568 }
  expect Window.fitting(cut, :uint8) == Window { black: 0, white: 255 }
}

test "the window takes in hatched densities too" {
  expect Window.fitting(row_of([:hatched(9), :clear(40)]), :uint16)
    == Window { black: 9, white: 40 }
}

test "with no range to fit, the window is the format's" {
  cut = row_of([:missing, each(Sample.missing, Sample.clear(7))])
  expect Window.fitting(cut, :int16) == Window { black: -32768, white: 32767 }
}

test "samples are painted in place, through the window" {
  var canvas = Canvas.new(6, 2, [1, 2, 3])
  shades = Shades.new(Window { black: -10, white: 10 }, :int16)
  shades.paint(row_of([:clear(0), :clear(32768), :clear(40000), :missing]), edit canvas, 1, 1)
  expect List.filled_by(6, x => canvas.color_at(x, 1))
    == [[1, 2, 3], [0, 0, 0], [128, 128, 128], [255, 255, 255], missing_color, [1, 2, 3]]
  expect canvas.color_at(2, 0) == [1, 2, 3]
}

test "hatched material has diagonal lines, and still shows between them" {
  var canvas = Canvas.new(10, 2, [0, 0, 0])
  cut = Cut { width: 10, height: 2, samples: List.filled(20, Sample.hatched(100)) }
  Shades.new(Window { black: 0, white: 255 }, :uint8).paint(cut, edit canvas, 0, 0)
  for y, lines in ["##......##", "#......##."] {
    for x, mark in lines.bytes {
      expect canvas.color_at(x, y) == if mark == '#' { hatch_color } else { [139, 111, 75] }
    }
  }
}
