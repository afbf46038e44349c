test "text is drawn dot for dot" {
  var canvas = Canvas.new(width_of("-7", 1), height, [0, 0, 0])
  draw(edit canvas, "-7", 0, 0, 1, [9, 9, 9])
  rows = List.filled_by(height, y => {
    List
      .filled_by(canvas.width, x => if canvas.color_at(x, y)[0] == 9 { "#" } else { "." })
      .join("")
  })

  expect rows[0] == "......#####" and rows[3] == ".####...#.." and rows[6] == ".......#..."
}
