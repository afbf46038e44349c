import ./layers

// A number is a clear column's level, h and a number a hatched one's, and m a missing column.
fn parse(text: Str) -> List<Sample> {
  text.words().map(word => {
    level = u16(word.trim_prefix("h").to_int() else return Sample.missing)
    if word.starts_with("h") { :hatched(level) } else { :clear(level) }
  })
}

test "a column gets the mean of those within reach, and a half goes up" {
  expect smooth(parse("100 89 70 70"), 1) == parse("95 86 76 70")
  expect smooth(parse("65535 65534"), 1) == parse("65535 65535")
}

test "it can reach no other column, or past both ends" {
  expect smooth(parse("9 h1 m 4 7"), 0) == parse("9 h1 m 4 7")
  expect smooth(parse("100 89 70 70"), each(3, 4, Size.largest())) == parse("82 82 82 82")
  expect smooth([], 2).is_empty() and smooth(parse("m m"), 2) == parse("m m")
}

test "a clear column's mean stops at a missing or hatched column, but a hatched one's doesn't" {
  expect smooth(parse("10 20 m 80 90"), 3) == parse("15 15 m 85 85")
  expect smooth(parse("10 20 h60 80 90"), 3) == parse("15 15 h52 85 85")
  expect smooth(parse("10 m h40 h70 m"), 2) == parse("10 m h40 h55 m")
}

test "a dip outside a stretch makes no layer in it" {
  // A mean that reached out of the stretch would dip at its last column but one.
  flat = "50 50 50 50 50 50"
  (text, reach) = each(("{flat} h0 h150 h50", 2), ("{flat} m 0 150 50", 3))
  expect smooth(parse(text), reach)[..6] == parse(flat)
}

test "near an end, one measured dip can become two, as README.md warns" {
  smoothed = smooth(parse("100 0 0 0 0 50 50 50 50 50"), 3)
  expect smoothed == parse("25 20 25 29 21 29 36 42 50 50")
  expect layers.find(smoothed, 5).map(layer => layer.column) == [1, 4]
}

// The plain version looks at every other column from each one.
fn plain_smooth(columns: [Sample], reach: Size) -> List<Sample> {
  List.filled_by(columns.size, at => {
    if columns[at] is :missing { return Sample.missing }
    is_clear = columns[at] is :clear(_)
    var levels = List<F64>()
    for other, column in columns {
      if (other - at).abs() > reach { continue }
      between = columns[min(at, other)..max(at, other) + 1]
      if is_clear and not between.all(c => c is :clear(_)) { continue }
      levels.push(F64(column.level() else continue))
    }

    level = u16((levels.sum() / F64(levels.size) + 0.5).floor().to_int() else panic("it's a level"))
    if is_clear { :clear(level) } else { :hatched(level) }
  })
}

test "every profile of six columns agrees with a plain version" {
  kinds = parse("0 1 65535 h8 m")
  reach = each(0, 1, 2, 5)
  for number in 0..kinds.size.pow(6) {
    columns = List.filled_by(6, i => kinds[number / kinds.size.pow(i) % kinds.size])
    expect smooth(columns, reach) == plain_smooth(columns, reach)
  }
}

test "and so do longer ones" (levels: List<u16>, reach: u8) {
  columns = levels.map(level => match level % 16 {
    7 => Sample.missing
    8 | 9 => Sample.hatched(level)
    else => Sample.clear(level)
  })

  expect smooth(columns, reach % 20) == plain_smooth(columns, reach % 20)
}

// Adding up each column's mean afresh would take far longer than a test is allowed.
test "the longest profile is smoothed quickly, however far the mean reaches" {
  columns = List.filled(1 << 20, each(Sample.clear(65535), Sample.hatched(65535)))
  expect smooth(columns, 1 << 19) == columns
}
