// Chooses the color of each sample.
import ./canvas { Canvas, Color }
import ./cut { Cut }
import ./sampler { Sample }
import ./scan { Format }

// No density is ever drawn in a color, so these can't be taken for one.
pub const missing_color: Color = [38, 70, 120]
const hatch_color: Color = [255, 140, 0]

// The pixels from one line of hatching to the next.
const hatch_period = 8

// The densities that any format can store.
pub type Density = Int where -32768 <= it <= 65535

// The densities that are drawn as black and as white.
pub data Window { black: Density, white: Density } where black < white

// An 8-bit scan is drawn as it's stored. For another, the window is the range of densities in
// `cut`, if there's more than one.
pub fn Window.fitting(cut: Cut, format: Format) -> Window {
  var lowest = format.highest_level, highest = u16(0)
  for sample in cut.samples {
    if sample.level() is some(level) {
      (lowest, highest) = (min(lowest, level), max(highest, level))
    }
  }

  if format is :uint8 or lowest >= highest { (lowest, highest) = (0, format.highest_level) }
  Window { black: format.density(lowest), white: format.density(highest) }
}

pub fn Window.gray(self, density: Density) -> u8 {
  claim if density <= @black { result == 0 }
  claim if density >= @white { result == 255 }
  claim if @black == 0 and @white == 255 and 0 <= density <= 255 { result == density }

  range = @white - @black
  u8(((density.clamp(@black, @white) - @black) * 255 + range / 2) / range)
}

// A window can't make up a layer by drawing the denser of two samples darker.
pub proof fn denser_is_never_darker(window: Window, lighter: Density, denser: Density) {
  require lighter <= denser
  claim window.gray(lighter) <= window.gray(denser)
}

// The gray for each level.
pub type Shades { grays: List<u8> }

pub fn Shades.new(window: Window, format: Format) -> Shades {
  // The pictures are painted from this table, so what's proved of a window has to reach it.
  claim every level in 0..=Int(format.highest_level) {
    result.grays.get(level) == window.gray(format.lowest + level)
  }

  levels = Int(format.highest_level) + 1
  Shades { grays: List.filled_by(levels, level => window.gray(format.density(u16(level)))) }
}

pub inline fn Shades.color(self, sample: Sample, x: Int, y: Int) -> Color {
  // Missing, hatched and clear samples can always be told apart.
  claim (sample is :missing) == (result == missing_color)
  claim (sample is :clear(_)) == (result[0] == result[1] and result[1] == result[2])

  // The hatching file has a 1 just where the picture is neither gray nor missing, and 0 elsewhere.
  claim sample.hatching() == if result == missing_color or result == [result[0]; 3] { 0 } else { 1 }

  // A clear sample has the table's gray.
  claim if sample is :clear(level) { result[0] == @grays[level] }

  match sample {
    :missing => missing_color
    :clear(level) => [@grays[level]; 3]
    :hatched(level) => {
      if (x + y) % hatch_period < 2 { return hatch_color }

      // With a tint between the lines, even an area that's too small for a line shows.
      dimmed = u8(Int(@grays[level]) * 3 / 4)
      [dimmed + 64, dimmed + 36, dimmed]
    }
  }
}

pub fn Shades.paint(self, cut: Cut, edit canvas: Canvas, left: Int, top: Int) {
  for y in 0..cut.height {
    row = cut.samples[y * cut.width..(y + 1) * cut.width]
    canvas.paint_run(left, top + y, row.size, x => @color(row[x], x, y))
  }
}
