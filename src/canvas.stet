// A picture to draw on.
import ./png

pub type Color = [u8; 3]

// The pixels are kept as a PNG file has them, with a zero before each row.
pub type Canvas { pub readonly width: Size, pub readonly height: Size, rows: List<u8> }

pub fn Canvas.new(width: Size, height: Size, background: Color) -> Canvas {
  var row: List<u8> = [0], rows = List<u8>()
  for _ in 0..width { row.extend(background) }
  rows.reserve(height * row.size)
  for _ in 0..height { rows.extend(row) }
  Canvas { width, height, rows }
}

fn Canvas.offset_of(self, x: Int, y: Int) -> Int { y * (1 + 3 * @width) + 1 + 3 * x }

pub fn Canvas.color_at(self, x: Int, y: Int) -> Color {
  require 0 <= x < @width, 0 <= y < @height

  at = @offset_of(x, y)
  [@rows[at], @rows[at + 1], @rows[at + 2]]
}

// Sets `count` pixels of a row, from x rightward. `color_of` is given 0 for the first.
pub inline fn Canvas.paint_run(edit self, x: Int, y: Int, count: Size, color_of: fn(Int) -> Color) {
  require 0 <= x, x + count <= @width, 0 <= y < @height

  start = @offset_of(x, y)
  edit run = @rows[start..start + 3 * count]
  for i in 0..count { run[3 * i..3 * i + 3].copy_from(color_of(i)) }
}

pub fn Canvas.write_png<E>(self, add: fn([u8]) fails E) { png.write(@width, @height, @rows, add) }

pub fn Canvas.fill(edit self, left: Int, top: Int, width: Size, height: Size, color: Color) {
  for y in top..top + height { @paint_run(left, y, width, _ => color) }
}
