import ./fixtures { straight }
import ./layers
import ./read_back { Phrase, hatch_orange, phrases_in }
import ./shading { Window }
import ./smoothing

const white: Color = [255, 255, 255]

// A plan whose lengthwise picture has this many columns, and `reach` rows on each side of the path.
fn plan_of(columns: Size, reach: Size, pitch: F64) -> Plan {
  straight((F64(columns) - 0.5) * pitch, pitch, F64(reach) * pitch)
}

fn white_cut(width: Size, height: Size) -> Cut {
  Cut { width, height, samples: List.filled(width * height, Sample.clear(255)) }
}

fn plain_shades() -> Shades { Shades.new(Window { black: 0, white: 255 }, :uint8) }

// The columns of the cut that have this color in a row of the canvas.
fn Figure.columns_in(self, y: Int, color: Color) -> List<Int> {
  columns = List.filled_by(@canvas.width, x => x - @left)
  columns.filter(column => @canvas.color_at(@left + column, y) == color)
}

test "the lengthwise ruler counts from the first point, and the sections are marked" {
  // With pixels of 0.4 mm, there's a tick each 10 mm and a label each 50.
  figure = lengthwise(white_cut(130, 61), plan_of(130, 30, 0.4), plain_shades(), [0, 40, 129])
  expect figure.columns_in(figure.top + 61, ink) == [0, 25, 50, 75, 100, 125]
  expect figure.columns_in(figure.top + 61 + long_tick - 1, ink) == [0, 125]
  expect figure.columns_in(figure.top - 1, marker_ink) == [0, 40, 129]
}

test "a section's rulers count from the path" {
  figure = section(white_cut(61, 61), plan_of(9, 30, 0.4), plain_shades(), 1, 3)
  expect figure.columns_in(figure.top + 61, ink) == [5, 30, 55]
  rows = List.filled_by(61, y => y)
  expect rows.filter(y => figure.canvas.color_at(figure.left - 1, figure.top + y) == ink)
    == [5, 30, 55]
}

test "at any size, the margins fit what's in them and hide no sample" {
  (columns, reach) = each((1, 0), (400, 1), (3, 60), (2, 260))
  layout = plan_of(columns, reach, each(1e-9, 0.0123, 1.0, 1e9))
  cut = white_cut(columns, layout.row_size())
  for figure in [
    lengthwise(cut, layout, plain_shades(), layout.section_stations(layout.pitch)),
    section(cut, layout, plain_shades(), 1234567890, columns - 1),
  ] {
    for y in 0..cut.height {
      for x in 0..columns {
        expect figure.canvas.color_at(figure.left + x, figure.top + y) == white
      }
    }
  }
}

// What's written in a color, placed by the cut's own columns and rows.
fn Figure.phrases(self, color: Color) -> List<Phrase> {
  phrases_in(@canvas, color, @scale).map(p => Phrase { ..p, x: p.x - @left, y: p.y - @top })
}

// The numbers that label the long ticks, each with the column or row of its tick.
fn Figure.labels_below(self, cut: Cut) -> List<(Text, Int)> {
  long = @columns_in(@top + cut.height + long_tick * @scale - 1, ink)
  numbers =
    @phrases(ink).filter(p => p.y > cut.height + 6 * @scale and p.text.to_float() is not none)
  expect numbers.map(number => number.x) == long
  numbers.map(number => (number.text, number.x))
}

fn Figure.labels_beside(self, cut: Cut) -> List<(Text, Int)> {
  rows = List.filled_by(cut.height, y => y)
  long = rows.filter(y => @canvas.color_at(@left - long_tick * @scale, @top + y) == ink)
  numbers = @phrases(ink).filter(p => p.x < 0 and p.text.to_float() is not none)
  expect numbers.map(number => number.y) == long
  numbers.map(number => (number.text, number.y))
}

test "the lengthwise picture's labels are in millimeters, and its sections are numbered" {
  cut = white_cut(260, 261)
  figure = lengthwise(cut, plan_of(260, 130, 0.004), plain_shades(), [0, 40, 41, 259])
  expect figure.phrases(ink)[0].text == "lengthwise"
  expect figure.labels_below(cut) == [("0", 0), ("0.5", 125), ("1", 250)]
  expect figure.labels_beside(cut) == [("-0.5", 5), ("0", 130), ("0.5", 255)]
  expect figure.phrases(marker_ink).map(number => (number.text, number.x))
    == [("1", 0), ("2", 40), ("4", 259)]
}

test "a tall picture's larger lettering is still at the right pixels" {
  cut = white_cut(210, 501)
  figure = lengthwise(cut, plan_of(210, 250, 0.25), plain_shades(), [0, 99])
  expect figure.scale == 2
  expect figure.labels_below(cut) == [("0", 0), ("50", 200)]
  expect figure.labels_beside(cut) == [("-50", 50), ("0", 250), ("50", 450)]
  expect figure.columns_in(figure.top - 1, marker_ink) == [0, 99]
}

test "a section's title has its distance along the path, and its labels theirs from the core" {
  (pitch, title, far) = each((0.4, "14.8", "50"), (0.0125, "0.4625", "1"), (2.0, "74", "200"))
  reach = ((far.to_float() else 0.0) / pitch).round().to_int() else panic("it's small")
  cut = white_cut(2 * reach + 1, 2 * reach + 1)
  figure = section(cut, plan_of(40, reach, pitch), plain_shades(), 5, 37)
  expect figure.phrases(ink)[0].text == "section 5 at {title} mm"
  labels: List<(Text, Int)> = [("-{far}", 0), ("0", reach), (far, 2 * reach)]
  expect figure.labels_below(cut) == labels and figure.labels_beside(cut) == labels
}

test "the key names each color" {
  figure = section(white_cut(1, 1), plan_of(1, 0, 1.0), plain_shades(), 1, 0)
  [.., missing, twice, _] = figure.phrases(ink) else panic("there's a key")
  expect missing.text == "missing" and twice.text == "shown twice"
  blue = figure.columns_in(figure.top + missing.y, shading.missing_color)
  orange = figure.columns_in(figure.top + twice.y, hatch_orange)
  expect blue.size > 0 and blue.all(x => x < missing.x)
  expect orange.size > 0 and orange.all(x => missing.x < x < twice.x)
}

test "a section that's too small for a label still says what its ticks measure" {
  figure = section(white_cut(101, 101), plan_of(1, 50, 1.0), plain_shades(), 1, 0)
  expect figure.columns_in(figure.top + 101, ink) == [10, 30, 50, 70, 90]
  expect figure.phrases(ink).any(phrase => phrase.text.contains("20"))
}

type Few = Int where 0 <= it <= 60
type Exponent = Int where -9 <= it <= 6

test "at any size, what's written on a picture gives the distance of each tick" (
  reach: Few,
  length: Few,
  digits: u8,
  exponent: Exponent,
  is_section: Bool,
) {
  // With an odd pitch, no tick is halfway between two pixels, where either would do.
  pitch = F64.from_decimal(2 * Int(digits) + 1, exponent)
  layout = plan_of(length + 1, reach, pitch)
  cut = white_cut(if is_section { layout.row_size() } else { length + 1 }, layout.row_size())
  (figure, zero_column) = if is_section {
    (section(cut, layout, plain_shades(), 1, 0), reach)
  } else {
    (lengthwise(cut, layout, plain_shades(), [0]), 0)
  }

  stated = figure.phrases(ink).filter_map(phrase => {
    (try (try phrase.text.cut_text("each ").1).strip_suffix(" mm")).to_float()
  })

  expect stated.size == 1
  multiples =
    List.filled_by(41, i => (F64(i - 20) * stated[0] / pitch).round().to_int_clamped(-999, 999))
  rows = List.filled_by(cut.height, y => y)

  // On a picture that's only a few pixels tall, the label beside it reaches down to this row.
  expect figure.columns_in(figure.top + cut.height, ink).filter(x => x >= 0)
    == multiples.map(offset => zero_column + offset).filter(x => 0 <= x < cut.width)
  expect rows.filter(y => figure.canvas.color_at(figure.left - 1, figure.top + y) == ink)
    == multiples.map(offset => reach + offset).filter(y => 0 <= y < cut.height)
}

test "the graph is under its columns, and its scales give each one's distance and density" {
  // The taller picture has larger lettering.
  (reach, labels) = each((3, "0 at 0, 20 at 80, 40 at 160"), (250, "0 at 0, 50 at 200"))
  cut = white_cut(210, 2 * reach + 1)

  // There are three terraces, with the densities -100, 0 and 150.
  columns = List.filled_by(210, x => Sample.clear([u16(32668), 32768, 32918][x / 70]))
  profile = Profile { reach: 2, columns }
  figure = with_profile(cut, plan_of(210, reach, 0.25), plain_shades(), [0, 99], profile, :int16)
  phrases = figure.phrases(ink)
  expect phrases[0].text == "profile of a 0.5 mm core"
  expect figure.columns_in(figure.top - 1, marker_ink) == [0, 99]

  heading = phrases.first_where(p => p.text == "density") else panic("the scale has a name")
  densities = phrases.filter(p => p.x < 0 and p.y > heading.y)
  expect densities.map(p => p.text) == ["150", "100", "50", "0", "-50", "-100"]
  for (tick, x) in [(5, 35), (3, 105), (0, 175)] {
    y = figure.top + densities[tick].y
    expect figure.canvas.color_at(figure.left - 1, y) == ink
    expect figure.columns_in(y, graph.line_color).has(x)
  }

  expect figure.columns_in(figure.top + densities[0].y, graph.line_color)
    == List.filled_by(70, i => 140 + i)
  distances = figure.labels_below(white_cut(210, densities[5].y + 1))
  expect distances.map(((text, x)) => "{text} at {x}").join(", ") == labels
}

test "at any size, a graph, its scale and its layers fit, and hide no sample" {
  (columns, reach) = each((1, 0), (400, 1), (3, 60), (2, 260))
  layout = plan_of(columns, reach, each(1e-9, 1.0, 1e9))
  cut = white_cut(columns, layout.row_size())
  stripes = List.filled_by(columns, x => Sample.clear(u16(x % 2 * 65535)))
  profile = Profile { reach, columns: stripes, layers: layers.find(stripes, 1) }
  figure = with_profile(cut, layout, plain_shades(), [0], profile, :int16)
  for y in 0..cut.height {
    expect figure.columns_in(figure.top + y, white).size == columns
  }
}

test "every layer is marked between the picture and the graph, and numbered if there's room" {
  reach = each(0, 250)
  cut = white_cut(300, 2 * reach + 1)
  dips = [2, 4, 6, 40, 100, 102, 298]
  columns = List.filled_by(300, x => Sample.clear(if dips.has(x) { 0 } else { 9 }))
  (layout, profile) = (plan_of(300, reach, 1.0), Profile { reach, columns })
  counted = Profile { ..profile, layers: layers.find(columns, 9) }
  figure = with_profile(cut, layout, plain_shades(), [0], counted, :uint8)
  gap = (figure.top + cut.height, figure.top + cut.height + graph_gap * figure.scale)
  expect figure.columns_in(gap.0, layer_ink) == dips
  expect figure.columns_in(gap.1 - 1, layer_ink) == dips

  // The ends of two close marks can look like a period, so this reads just the line of text.
  written = figure.phrases(layer_ink)
  name = written.first_where(p => p.text == "layer") else panic("the marks have a name")
  expect written.filter(p => p.y == name.y and p.x >= 0).map(number => (number.text, number.x))
    == [("1", 2), ("4", 40), ("5", 100), ("7", 298)]

  // The marks only ever take the place of blank paper.
  unmarked = with_profile(cut, layout, plain_shades(), [0], profile, :uint8).canvas
  for y in 0..unmarked.height {
    for x in 0..unmarked.width {
      (before, after) = (unmarked.color_at(x, y), figure.canvas.color_at(x, y))
      expect after == before or (before == paper and gap.0 <= y < gap.1)
    }
  }
}

test "a smoothed profile's title gives the distance, even where the picture is narrower" {
  (distance, written) =
    each((0.0, "0"), (1.2, "1"), (0.75, "0.75"), (300.1, "300.1"), (1e300, "1e+300"))
  (layout, columns) = (plan_of(9, 1, 0.25), List.filled(9, Sample.clear(7)))
  profile = Profile { reach: 1, columns, smoothed: smoothing.over(columns, distance, layout) }
  figure = with_profile(white_cut(9, 3), layout, plain_shades(), [0], profile, :uint8)
  expect figure.phrases(ink)[0].text == "profile of a 0.25 mm core smoothed {written} mm each way"
}

test "below its title, it's drawn just as if the smoothed densities had been measured" {
  (cut, layout) = (white_cut(400, 3), plan_of(400, 1, 1.0))
  var columns = List.filled_by(400, x => Sample.clear(u16(x / 50 * 10 + x % 2 * 5000)))
  (columns[100], columns[200]) = (:missing, :hatched(9))
  smoothed = smoothing.over(columns, 4.0, layout)
  profile = Profile { reach: 1, columns, smoothed }
  as_measured = Profile { reach: 1, columns: smoothed.columns }
  shown = with_profile(cut, layout, plain_shades(), [0], profile, :uint16).canvas
  expected = with_profile(cut, layout, plain_shades(), [0], as_measured, :uint16).canvas
  expect (shown.width, shown.height) == (expected.width, expected.height)
  for y in padding + font.height..shown.height {
    for x in 0..shown.width { expect shown.color_at(x, y) == expected.color_at(x, y) }
  }
}
