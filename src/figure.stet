// Draws a cut with a title, rulers and a key. They're all in the margins, so they hide no sample.
import ./canvas { Canvas, Color }
import ./cut { Cut }
import ./font
import ./graph { Graph }
import ./plan { Plan }
import ./profile { Profile }
import ./sampler { Sample }
import ./scan { Format }
import ./shading { Shades }
import ./ticks { Tick }

const paper: Color = [24, 24, 28]
const ink: Color = [225, 225, 215]
const marker_ink: Color = [110, 210, 150]
const layer_ink: Color = [240, 130, 220]

// These sizes are in the font's dots.
const padding = 6
const long_tick = 6
const short_tick = 3
const label_gap = 56
const swatch = 11
const swatches_width = 165
const top_margin = 3 * padding + 2 * font.height + long_tick
const bottom_margin = 3 * padding + long_tick + font.height + swatch
const graph_gap = 34
const graph_height = 160

// `left` and `top` are where the cut begins, and `scale` is the size of a dot, in pixels.
pub data Figure { canvas: Canvas, left: Size, top: Size, scale: Size }

// `sections` has the station of each cross-section, which is marked above the picture.
pub fn lengthwise(cut: Cut, plan: Plan, shades: Shades, sections: [Size]) -> Figure {
  var figure = Figure.new(cut, plan, shades, "lengthwise", 0)
  figure.mark_sections(sections)
  figure
}

pub fn section(cut: Cut, plan: Plan, shades: Shades, number: Int, station: Size) -> Figure {
  Figure.new(cut, plan, shades, "section {number} at {plan.distance_text(station)} mm", plan.reach)
}

// The lengthwise picture, with a graph of the profile between it and its ruler.
pub fn with_profile(
  cut: Cut,
  plan: Plan,
  shades: Shades,
  sections: [Size],
  profile: Profile,
  format: Format,
) -> Figure {
  var figure = Figure.new(cut, plan, shades, profile_title(profile, plan), 0, has_graph: true)
  figure.mark_sections(sections)
  below_cut = figure.top + cut.height
  if profile.layers is some(layers) {
    figure.mark_layers(layers.map(layer => layer.column), below_cut)
  }

  figure.draw_graph(profile.shown_columns(), format, below_cut + graph_gap * figure.scale)
  figure
}

fn profile_title(profile: Profile, plan: Plan) -> Text {
  title = "profile of a {plan.distance_text(profile.reach)} mm core"
  distance = profile.smoothed?.distance else return title

  // One that's longer than the path is written as it was given, since it may be huge.
  rounded = plan.columns_within(distance).map(columns => plan.distance_text(columns))
  "{title} smoothed {rounded else "{distance}"} mm each way"
}

// The ruler below the cut counts from `zero_column`, and the one beside it from the path.
fn Figure.new(
  cut: Cut,
  plan: Plan,
  shades: Shades,
  title: Str,
  zero_column: Size,
  has_graph: Bool = false,
) -> Figure {
  scale = 1 + cut.height / 500
  beside = ticks.along(cut.height, plan.reach, plan.pitch, label_gap * scale)
  below = ticks.along(cut.width, zero_column, plan.pitch, label_gap * scale)

  // A short ruler has no label but its zero, so the key says how far apart the ticks are.
  (step, _) = ticks.interval(plan.pitch, label_gap * scale)
  tick_note = "a tick each {step.times(1)} mm"
  key_width = swatches_width * scale + font.width_of(tick_note, scale)

  // There's room on each side for the widest label, and on the left for the unit too. No density
  // is as wide as the word.
  var label_width = font.width_of(if has_graph { "density" } else { "mm" }, scale)
  for tick in beside + below {
    if tick.has_label {
      label_width = max(label_width, font.width_of(label(tick), scale))
    }
  }

  left = label_width + (2 * padding + long_tick) * scale
  inner_width = max(cut.width, max(font.width_of(title, scale), key_width))
  width = left + inner_width + label_width / 2 + 2 * padding * scale
  inner_height = cut.height + if has_graph { (graph_gap + graph_height) * scale } else { 0 }
  height = inner_height + (top_margin + bottom_margin) * scale

  var figure = Figure {
    canvas: Canvas.new(width, height, paper),
    left,
    top: top_margin * scale,
    scale,
  }

  shades.paint(cut, edit figure.canvas, left, figure.top)
  figure.write(title, left, padding * scale)
  figure.draw_ruler_beside(beside)
  figure.draw_ruler_below(below, figure.top + inner_height)
  figure.draw_key(shades, tick_note)
  figure
}

fn label(tick: Tick) -> Text { "{tick.millimeters}" }

fn Figure.write(edit self, text: Str, left: Int, top: Int, color: Color = ink) {
  font.draw(edit @canvas, text, left, top, @scale, color)
}

fn Figure.tick_length(self, tick: Tick) -> Size {
  @scale * if tick.has_label { long_tick } else { short_tick }
}

fn Figure.write_beside(edit self, text: Str, top: Int, color: Color = ink) {
  @write(text, @left - (long_tick + padding / 2) * @scale - font.width_of(text, @scale), top, color)
}

fn Figure.draw_ruler_beside(edit self, marks: [Tick]) {
  for tick in marks {
    y = @top + tick.pixel
    @canvas.fill(@left - @tick_length(tick), y, @tick_length(tick), 1, ink)
    if tick.has_label { @write_beside(label(tick), y - font.height * @scale / 2) }
  }

  @write_beside("mm", @top - (font.height + padding) * @scale)
}

fn Figure.draw_graph(edit self, columns: [Sample], format: Format, top: Int) {
  graph = Graph.fitting(columns, format)
  height = graph_height * @scale
  graph.draw(columns, edit @canvas, @left, top, height)
  for density in graph.marks() {
    y = top + graph.row_of(density, height)
    @canvas.fill(@left - long_tick * @scale, y, long_tick * @scale, 1, ink)
    @write_beside("{density}", y - font.height * @scale / 2)
  }

  @write_beside("density", top - (font.height + padding) * @scale)
}

fn Figure.draw_ruler_below(edit self, marks: [Tick], top: Int) {
  for tick in marks {
    x = @left + tick.pixel
    @canvas.fill(x, top, 1, @tick_length(tick), ink)
    if tick.has_label {
      text = label(tick)
      @write(text, x - font.width_of(text, @scale) / 2, top + (long_tick + padding / 2) * @scale)
    }
  }
}

fn Figure.draw_key(edit self, shades: Shades, note: Str) {
  side = swatch * @scale
  top = @canvas.height - padding * @scale - side
  text_top = top + (swatch - font.height) * @scale / 2
  var left = @left
  for (sample, meaning) in [(Sample.missing, "missing"), (Sample.hatched(0), "shown twice")] {
    patch = Cut { width: side, height: side, samples: List.filled(side * side, sample) }
    shades.paint(patch, edit @canvas, left, top)
    left += side + padding * @scale
    @write(meaning, left, text_top)
    left += font.width_of(meaning, @scale) + 2 * padding * @scale
  }

  @write(note, left, text_top)
}

fn Figure.mark_sections(edit self, stations: [Size]) {
  @draw_marks(stations, @top - long_tick * @scale, long_tick * @scale, marker_ink)
  @number_marks(stations, @top - (long_tick + 2 + font.height) * @scale, marker_ink)
}

// The marks run from the cut down to the graph, with a break for the numbers.
fn Figure.mark_layers(edit self, stations: [Size], top: Int) {
  numbers_top = top + (long_tick + 2) * @scale
  lower_top = numbers_top + (font.height + 2) * @scale
  @draw_marks(stations, top, long_tick * @scale, layer_ink)
  @number_marks(stations, numbers_top, layer_ink)
  @draw_marks(stations, lower_top, top + graph_gap * @scale - lower_top, layer_ink)
  @write_beside("layer", numbers_top, layer_ink)
}

fn Figure.draw_marks(edit self, stations: [Size], top: Int, length: Size, color: Color) {
  for station in stations { @canvas.fill(@left + station, top, 1, length, color) }
}

// Each mark gets a number, unless that would run into the one before.
fn Figure.number_marks(edit self, stations: [Size], top: Int, color: Color) {
  var free_from = @left - padding * @scale
  for i, station in stations {
    x = @left + station
    number = "{i + 1}"
    width = font.width_of(number, @scale)
    if free_from <= x - width / 2 and x + width < @canvas.width {
      @write(number, x - width / 2, top, color)
      free_from = x + width / 2 + padding * @scale
    }
  }
}
