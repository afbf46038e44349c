const plain = "NRRD0004\ntype: uint16\ndimension: 3\nsizes: 4 5 6\nspacings: 0.5 0.5 2\n"
  + "endian: little\nencoding: raw\n\n"

fn parse_changed(from: Str, to: Str) -> Scan { parse_header(plain.replace(from, to)) }

test "a plain header" {
  scan = parse_header(plain + "voxels\n\n")
  expect scan == Scan {
    size: [4, 5, 6],
    spacing: vec3(0.5, 0.5, 2.0),
    format: :uint16,
    start: u32(plain.size),
  }

  expect scan.file_size() == plain.size + 4 * 5 * 6 * 2
}

test "a header in 3D Slicer's style, with Windows line endings" {
  header = """
    NRRD0004
    # Complete NRRD file format specification at:
    type: short
    dimension: 3
    space: left-posterior-superior
    sizes: 512 512 90
    space directions: (0,-3,4) (0, 4, 3) (-2,0,0)
    kinds: domain domain domain
    endian: big
    encoding: raw
    space origin: (10,20,30)
    specimen:=left tusk
    """
  scan = parse_header((header + "\n\n").replace("\n", "\r\n"))
  expect scan.format == :int16 and scan.is_big_endian
  expect scan.size == [512, 512, 90] and scan.spacing == vec3(5.0, 5.0, 2.0)
}

test "spacings are converted to millimeters" {
  expect parse_changed("raw", "raw\nunits: \"cm\" \"cm\" \"cm\"").spacing == vec3(5.0, 5.0, 20.0)
  expect parse_changed("raw", "raw\nspace units: \"um\" \"um\" \"um\"").spacing.z == 0.002
}

test "spacings in microns stay so, though the scanner's space is in millimeters" {
  units = "units: \"um\" \"um\" \"um\"\nspace: LPS\nspace units: \"mm\" \"mm\" \"mm\""
  expect parse_changed("raw", "raw\n{units}").spacing.z == 0.002
}

test "lengths are in the unit that goes with them, or else in the only one that's given" {
  (lengths, own_field, other_field) = each(
    ("spacings: 1 1 1", "units", "space units"),
    ("space directions: (1,0,0) (0,1,0) (0,0,1)", "space units", "units"),
  )

  units: List<(Str, F64)?> = [none, ("um", 0.001), ("mm", 1.0), ("cm", 10.0)]
  (own, other) = (units[each(0..4)], units[each(0..4)])
  var lines: Text = lengths
  for (field, unit) in [(own_field, own), (other_field, other)] {
    if unit is some((name, _)) { lines.add("\n{field}: {name} {name} {name}") }
  }

  (_, expected) = own else other else ("mm", 1.0)
  expect parse_changed("spacings: 0.5 0.5 2", lines).spacing == vec3(expected, expected, expected)
}

test "each unit has its own length" {
  (unit, millimeters) = each(
    ("um", 0.002),
    ("µm", 0.002),
    ("micron", 0.002),
    ("microns", 0.002),
    ("mm", 2.0),
    ("cm", 20.0),
    ("m", 2000.0),
  )
  expect parse_changed("raw", "raw\nunits: \"{unit}\" \"{unit}\" \"{unit}\"").spacing.z
    == millimeters
}

test "a negative spacing is as long as a positive one" {
  expect parse_changed("0.5 0.5 2", "-0.5 0.25 -2").spacing == vec3(0.5, 0.25, 2.0)
}

test "each of NRRD's names for a type gives that type" {
  for (format, names) in [
    (Format.uint8, "uchar,unsigned char,uint8,uint8_t"),
    (Format.int16, "short,short int,signed short,signed short int,int16,int16_t"),
    (Format.uint16, "ushort,unsigned short,unsigned short int,uint16,uint16_t"),
  ] {
    for name in names.split(',') { expect parse_changed("uint16", name).format == format }
  }

  expect parse_changed("uint16", each("int8", "signed char", "int", "uint32")) fails :bad_type
}

test "a header that would be misread is refused" {
  expect parse_header("P5\n") fails :not_nrrd
  expect parse_header(plain[..plain.size - 1]) fails :unfinished
  expect parse_changed("type:", "type") fails :bad_line
  expect parse_changed("raw", "raw\nsizes: 1 1 1") fails :bad_line
  expect parse_changed("dimension: 3", "dimension: 2") fails :bad_sizes
  expect parse_changed("4 5 6", each("4 5", "4 0 6", "4 5 6 7", "4 5 1048577")) fails :bad_sizes
  expect parse_changed("uint16", "float") fails :bad_type
  expect parse_changed("endian: little\n", "") fails :bad_endian
  expect parse_changed("raw", "gzip") fails :not_raw
}

test "voxels that are somewhere else are refused" {
  expect parse_changed(
    "raw",
    "raw\n" + each("data file: a.raw", "byte skip: -1", "line skip: 1"),
  ) fails :detached
}

test "no distance is guessed" {
  spacings = "spacings: 0.5 0.5 2"
  expect parse_changed(
    spacings,
    each("# none", "spacings: 1 0 1", "spacings: 1 1 1e300", "spacings: nan 1 1"),
  ) fails :bad_spacing
  expect parse_changed(spacings, "space directions: (1,0,0) (0,1,0) (0,0.2,1)") fails :sheared
  expect parse_changed("raw", "raw\nunits: \"px\" \"px\" \"px\"") fails :bad_units
}

test "a shear between any two axes is refused, and so is an axis with its own unit" {
  sheared =
    each("(1,0,0) (0.01,1,0) (0,0,1)", "(1,0,0) (0,1,0) (0,-0.01,1)", "(1,0,0.01) (0,1,0) (0,0,1)")
  expect parse_changed("spacings: 0.5 0.5 2", "space directions: {sheared}") fails :sheared
  expect parse_changed(
    "raw",
    "raw\nunits: " + each("cm mm mm", "mm cm mm", "mm mm cm"),
  ) fails :bad_units
}

test "voxels that are nearly cubes keep their own lengths" {
  directions = "space directions: (1,0,0) (0,1.00002,0) (0,0,0.99998)"
  scan = parse_changed("spacings: 0.5 0.5 2", directions)
  expect scan.fitted_to(1.0).spacing == vec3(1.0, 1.00002, 0.99998)
}

test "cubic voxels stay cubic under a rotation that's written to six places" {
  rotated = "space directions: (0.866025,0.5,0) (-0.5,0.866025,0) (0,0,1)"
  scan = parse_changed("spacings: 0.5 0.5 2", rotated)
  spacing = scan.fitted_to(scan.finest_spacing()).spacing
  expect spacing.x == spacing.z and spacing.y == spacing.z
}

test "just a scan with a slanted direction is allowed a part in 1,000" {
  // Axes that are only swapped or flipped aren't turned, and the least slant in any one of them is.
  (directions, allowance) = each(
    ("(1,0,0) (0,1,0) (0,0,1)", 1e-5),
    ("(0,-1,-0.0) (0.000,0,1) (-1,0,0)", 1e-5),
    ("(0.6,0.8,0) (-0.8,0.6,0) (0,0,1)", 1e-3),
    ("(1,0,1e-17) (0,1,0) (0,0,1)", 1e-3),
    ("(1,0,0) (-1e-17,1,0) (0,0,1)", 1e-3),
    ("(1,0,0) (0,1,0) (0,1e-17,1)", 1e-3),
  )

  scan = parse_changed("spacings: 0.5 0.5 2", "space directions: {directions}")
  (pixel, error) = (each(0.25, 1.0, 2.0), each(-1.1, -0.9, 0.9, 1.1))
  off = 1.0 + error * allowance
  fitted = if error.abs() < 1.0 { vec3(off, off, off) } else { scan.spacing }
  expect scan.fitted_to(pixel * off).spacing == fitted
}
