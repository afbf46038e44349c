// Reads a picture back as a person would, with the words that are on it.
import ./canvas { Canvas, Color }
import ./font

// The tests have their own copy of each color, so that they notice if the program's changes.
pub const paper: Color = [24, 24, 28]
pub const ink: Color = [225, 225, 215]
pub const section_green: Color = [110, 210, 150]
pub const layer_pink: Color = [240, 130, 220]
pub const hatch_orange: Color = [255, 140, 0]

// Takes a PNG file whose pixels aren't compressed. test/pictures.py checks the format itself.
pub fn decode_png(file: [u8]) -> Canvas {
  (width, height) = (Int(file.load_be32(16)), Int(file.load_be32(20)))
  var rows = List<u8>(), at = 8
  while at < file.size {
    size = Int(file.load_be32(at))

    // A block of pixels has a head of five bytes. The stream's own head and tail are shorter.
    if file[at + 4..].starts_with("IDAT") and size > 5 { rows.extend(file[at + 13..at + 8 + size]) }
    at += size + 12
  }

  var picture = Canvas.new(width, height, [0, 0, 0])
  for y in 0..height {
    row = rows[y * (1 + 3 * width) + 1..]
    picture.paint_run(0, y, width, x => [row[3 * x], row[3 * x + 1], row[3 * x + 2]])
  }

  picture
}

// A run of text, and the pixel at its middle.
pub data Phrase { text: Text, x: Int, y: Int }

// A bit for each dot of a character's cell, which has a blank column on its right.
fn dots_at(picture: Canvas, left: Int, top: Int, scale: Size, color: Color) -> Int {
  var dots = 0
  for dot in 0..42 {
    (x, y) = (left + dot % 6 * scale, top + dot / 6 * scale)
    if x < picture.width and y < picture.height and picture.color_at(x, y) == color {
      dots |= 1 << dot
    }
  }

  dots
}

// Returns all the text of one color, from the top down. `scale` is the size of a dot.
pub fn phrases_in(picture: Canvas, color: Color, scale: Size = 1) -> List<Phrase> {
  alphabet = "+-.0123456789acdefghiklmnoprstwy"
  var sheet = Canvas.new(6 * alphabet.size, 7, [0, 0, 0])
  font.draw(edit sheet, alphabet, 0, 0, 1, color)
  letters = Map.of_pairs(
    List.filled_by(alphabet.size, i => (dots_at(sheet, 6 * i, 0, 1, color), alphabet[i]))
  )

  var phrases = List<Phrase>()
  for top in 0..picture.height {
    var left = 0
    while left < picture.width {
      var text = "", end = left
      loop {
        dots = dots_at(picture, end, top, scale, color)
        if letters.get(dots) is some(letter) {
          text.push_char(Char(letter))
        } else if dots == 0
            and text != ""
            and letters.has(dots_at(picture, end + 6 * scale, top, scale, color)) {
          text.add(" ")
        } else {
          break
        }

        end += 6 * scale
      }

      // Large dots can be read from any of their rows, so only the first counts.
      (x, y) = (left + (end - scale - left) / 2, top + 7 * scale / 2)
      if text != "" and not phrases.any(above => above.x == x and y - above.y < scale) {
        phrases.push(Phrase { text, x, y })
      }

      left = end + 1
    }
  }

  phrases
}
