// Each digit is a clear column's density. m is a missing column, and h a hatched one, of 9.
fn parse(text: Str) -> List<Sample> {
  text.bytes.map(byte => match byte {
    'm' => Sample.missing
    'h' => Sample.hatched(9)
    else => Sample.clear(byte - '0')
  })
}

fn columns_of(text: Str, depth: Depth) -> List<Int> {
  find(parse(text), depth).map(layer => layer.column)
}

test "a dip has to rise by the depth on both sides" {
  expect columns_of("525", 3) == [1]
  expect columns_of("425", 3) == [] and columns_of("524", 3) == []
  expect columns_of("", 1) == [] and columns_of("0", 1) == [] and columns_of("5555", 1) == []
}

test "a flat bottom counts once, at its first column, and so does a rough one" {
  expect columns_of("92229", 3) == [1]
  expect columns_of("92429", 3) == [1]
  expect columns_of("92419", 3) == [3]
  expect columns_of("92529", 3) == [1, 3]
}

test "a dip that's cut off by the end of a stretch doesn't count" {
  for text in ["29", "92", "92m9", "9m29", "92h9", "9h29", "h2h", "9m9"] {
    expect columns_of(text, 3) == []
  }
}

test "no gap is measured across a missing or hatched column" {
  gaps = find(parse("919919m919h91919"), 3).map(layer => layer.gap)
  expect gaps == [none, some(3), none, none, some(2)]
}

test "the deepest dip that a scan can hold is found" {
  expect find([:clear(65535), :clear(0), :clear(65535)], 65535).size == 1
  expect find([:clear(65535), :clear(1), :clear(65535)], 65535).is_empty()
}

// The plain version walks both ways from every column, as the rule is worded.
fn rises(onward: [Sample], own: Int, depth: Int, stops_at_a_tie: Bool) -> Bool {
  for column in onward {
    :clear(level) = column else return false
    if level >= own + depth { return true }
    if level < own or (level == own and stops_at_a_tie) { return false }
  }

  false
}

fn plain_layers(columns: [Sample], depth: Int) -> List<Layer> {
  var layers = List<Layer>()
  for at, column in columns {
    :clear(level) = column else continue
    if not rises(columns[..at].reversed(), level, depth, true) { continue }
    if not rises(columns[at + 1..], level, depth, false) { continue }
    var gap: Size? = none
    if layers.last() is some(last) and columns[last.column..at].all(c => c is :clear(_)) {
      gap = at - last.column
    }

    layers.push(Layer { column: at, level, gap })
  }

  layers
}

test "every profile of seven columns agrees with a plain version" {
  kinds = parse("0123mh")
  depth = each(1, 2, 3)
  for number in 0..kinds.size.pow(7) {
    columns = List.filled_by(7, i => kinds[number / kinds.size.pow(i) % kinds.size])
    expect find(columns, depth) == plain_layers(columns, depth)
  }
}

test "and so do longer ones" (steps: List<u8>, depth: u8) {
  columns = steps.map(step => parse("0123456789m0123456789h")[step % 22])
  expect find(columns, 1 + depth % 9) == plain_layers(columns, 1 + depth % 9)
}
