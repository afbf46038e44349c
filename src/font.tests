fn rows_of(text: Str) -> List<Text> {
  var canvas = Canvas.new(width_of(text, 1), height, [0, 0, 0])
  draw(edit canvas, text, 0, 0, 1, [9, 9, 9])
  List.filled_by(height, y => {
    List
      .filled_by(canvas.width, x => if canvas.color_at(x, y)[0] == 9 { "#" } else { "." })
      .join("")
  })
}

test "text is drawn dot for dot" {
  rows = rows_of("-7")
  expect rows[0] == "......#####" and rows[3] == ".####...#.." and rows[6] == ".......#..."
}

// The other tests read pictures by this font, so they can't tell if a digit looks like another.
test "each digit looks like itself" {
  expect rows_of("0123456789.").join("\n") == """
    .###....#....###...###.....#..#####...##..#####..###...###.......
    #...#..##...#...#.#...#...##..#......#........#.#...#.#...#......
    #...#...#.......#.....#..#.#..####..#........#..#...#.#...#......
    #...#...#......#....##..#..#......#.####....#....###...####......
    #...#...#.....#.......#.#####.....#.#...#..#....#...#.....#......
    #...#...#....#....#...#....#..#...#.#...#..#....#...#....#...##..
    .###...###..#####..###.....#...###...###...#.....###...##....##..
    """
}
