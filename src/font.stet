// Draws text in a font of five by seven dots, which has only the characters that the pictures use.
import ./canvas { Canvas, Color }

pub const height = 7
const advance = 6

// Each glyph's rows, from the top.
fn glyph(character: u8) -> Str {
  match character {
    ' ' => "..... ..... ..... ..... ..... ..... ....."
    '+' => "..... ..#.. ..#.. ##### ..#.. ..#.. ....."
    '-' => "..... ..... ..... .#### ..... ..... ....."
    '.' => "..... ..... ..... ..... ..... .##.. .##.."
    '0' => ".###. #...# #...# #...# #...# #...# .###."
    '1' => "..#.. .##.. ..#.. ..#.. ..#.. ..#.. .###."
    '2' => ".###. #...# ....# ...#. ..#.. .#... #####"
    '3' => ".###. #...# ....# ..##. ....# #...# .###."
    '4' => "...#. ..##. .#.#. #..#. ##### ...#. ...#."
    '5' => "##### #.... ####. ....# ....# #...# .###."
    '6' => "..##. .#... #.... ####. #...# #...# .###."
    '7' => "##### ....# ...#. ..#.. .#... .#... .#..."
    '8' => ".###. #...# #...# .###. #...# #...# .###."
    '9' => ".###. #...# #...# .#### ....# ...#. .##.."
    'a' => "..... ..... .###. ....# .#### #...# .####"
    'c' => "..... ..... .###. #.... #.... #...# .###."
    'd' => "....# ....# .##.# #..## #...# #...# .####"
    'e' => "..... ..... .###. #...# ##### #.... .###."
    'f' => "..##. .#..# .#... ###.. .#... .#... .#..."
    'g' => "..... ..... .#### #...# .#### ....# .###."
    'h' => "#.... #.... #.##. ##..# #...# #...# #...#"
    'i' => "..#.. ..... .##.. ..#.. ..#.. ..#.. .###."
    'k' => "#.... #.... #..#. #.#.. ##... #.#.. #..#."
    'l' => ".##.. ..#.. ..#.. ..#.. ..#.. ..#.. .###."
    'm' => "..... ..... ##.#. #.#.# #.#.# #.#.# #.#.#"
    'n' => "..... ..... #.##. ##..# #...# #...# #...#"
    'o' => "..... ..... .###. #...# #...# #...# .###."
    'p' => "..... ..... ####. #...# ####. #.... #...."
    'r' => "..... ..... #.##. ##..# #.... #.... #...."
    's' => "..... ..... .#### #.... .###. ....# ####."
    't' => ".#... .#... ###.. .#... .#... .#..# ..##."
    'w' => "..... ..... #...# #...# #.#.# #.#.# .#.#."
    'y' => "..... ..... #...# #...# .#### ....# .###."
    else => panic("the font has each character that's drawn")
  }
}

// `scale` is the size of a dot, in pixels.
pub fn width_of(text: Str, scale: Size) -> Int { (text.size * advance - 1) * scale }

pub fn draw(edit canvas: Canvas, text: Str, left: Int, top: Int, scale: Size, color: Color) {
  for i, character in text.bytes {
    for at, dot in glyph(character).bytes {
      if dot != '#' { continue }
      (x, y) = (i * advance + at % advance, at / advance)
      canvas.fill(left + x * scale, top + y * scale, scale, scale, color)
    }
  }
}
