// Reads the header of an NRRD file: some lines of `field: value`, a blank line, and then the
// voxels.
import vectors { Vec3, vec3 }
import ./scan { Extent, Format, Length, Scan }
import ./vector_text

// The caller passes at most this much of a file to `parse_header`.
pub const max_header_bytes = 1 << 20

pub table Problem | message: Str {
  not_nrrd        | "this isn't an NRRD file"
  unfinished      | "the header doesn't end in a blank line"
  bad_line        | "a line of the header isn't `field: value`, or repeats a field"
  bad_sizes       | "expected `dimension: 3` and three sizes from 1 to 1,048,576"
  bad_type        | "the type has to be uint8, int16 or uint16"
  bad_endian      | "a 16-bit scan needs `endian: little` or `endian: big`"
  not_raw         | "the encoding has to be raw, so save the scan without compression"
  detached        | "the voxels have to come straight after the header, in the same file"
  bad_spacing     | "expected `spacings` or `space directions`, with three lengths from 1e-9 to 1e9 mm"
  sheared         | "the scan's axes aren't at right angles"
  bad_units       | "the units have to be um, mm, cm or m, and the same for all three axes"
}

// Field names are in lower case with no spaces, since NRRD allows both `data file` and `datafile`.
type Fields = Map<Text, Text>

pub fn parse_header(head: [u8]) -> Scan {
  require head.size <= max_header_bytes

  (fields, start) = split_header(head)
  format = parse_format(fields.get("type") else fail Problem.bad_type)
  if not (fields.get("encoding") is some("raw")) { fail Problem.not_raw }
  if fields.has("datafile") { fail Problem.detached }
  for name in ["byteskip", "lineskip"] {
    if fields.get(name) is some(count) and count != "0" { fail Problem.detached }
  }

  is_big_endian = match fields.get("endian") {
    some("big") => true
    some("little") => false
    else => if format is :uint8 { false } else { fail Problem.bad_endian }
  }

  size = parse_sizes(fields) else fail Problem.bad_sizes
  (spacing, is_turned) = parse_spacing(fields)
  Scan { size, spacing, format, is_big_endian, is_turned, start: u32(start) }
}

// Returns the fields, and the offset of the first voxel.
fn split_header(head: [u8]) -> (Fields, Size) {
  if not head.starts_with("NRRD000") { fail Problem.not_nrrd }
  var fields = Map<Text, Text>()
  var at = 1 + (head.find('\n') else fail Problem.unfinished)
  loop {
    size = head[at..].find('\n') else fail Problem.unfinished
    line = head[at..at + size].trim().utf8_lossy().lower_ascii()
    at += size + 1
    if line.is_empty() { return (fields, at) }

    // Comments and `key:=value` lines are notes that don't affect the voxels.
    if line.starts_with("#") or line.contains(":=") { continue }
    (spaced_name, some(value)) = line.cut(':') else fail Problem.bad_line
    name = spaced_name.replace(" ", "")
    if fields.has(name) { fail Problem.bad_line }
    fields.put(name, value.trim())
  }
}

fn parse_format(name: Str) -> Format {
  match name {
    "uint8" | "uint8_t" | "uchar" | "unsigned char" => :uint8
    "int16" | "int16_t" | "short" | "short int" | "signed short" | "signed short int" => :int16
    "uint16" | "uint16_t" | "ushort" | "unsigned short" | "unsigned short int" => :uint16
    else => fail Problem.bad_type
  }
}

fn parse_sizes(fields: Fields) -> [Extent; 3]? {
  if (try fields.get("dimension")) != "3" { return none }
  [x, y, z] = (try fields.get("sizes")).words().list() else return none
  [try Extent.of(try x.to_int()), try Extent.of(try y.to_int()), try Extent.of(try z.to_int())]
}

// Also returns whether the scan is turned.
fn parse_spacing(fields: Fields) -> (Vec3<F64>, Bool) {
  // Each way to give the lengths has its own field for their unit. If only the other field is
  // there, it's a better guide than millimeters.
  (units, space_units) = (fields.get("units"), fields.get("spaceunits"))
  (spacing, is_turned) = if fields.get("spacedirections") is some(directions) {
    axes = parse_axes(directions)
    lengths = vec3(axes[0].length(), axes[1].length(), axes[2].length())
    (lengths.scale(millimeters_per_unit(space_units else units)), axes.any(is_slanted))
  } else {
    spacings = fields.get("spacings") else fail Problem.bad_spacing
    lengths = (vector_text.parse(spacings) else fail Problem.bad_spacing).abs()
    (lengths.scale(millimeters_per_unit(units else space_units)), false)
  }

  for axis in 0..3 {
    if Length.of(spacing.component(axis)) is none { fail Problem.bad_spacing }
  }

  (spacing, is_turned)
}

fn is_slanted(axis: Vec3<F64>) -> Bool { [axis.x, axis.y, axis.z].count(part => part != 0.0) > 1 }

// Takes three vectors, as in `(1,0,0) (0,1,0) (0,0,2)`. How the grid lay in the scanner doesn't
// matter to a cut, but a shear would make its distances wrong.
fn parse_axes(directions: Str) -> [Vec3<F64>; 3] {
  [first, second, third, ""] = directions.split(')').list() else fail Problem.bad_spacing
  (x, y, z) = (parse_axis(first), parse_axis(second), parse_axis(third))
  for (a, b) in [(x, y), (y, z), (z, x)] {
    // This allows for a rotation that was written with only a few digits.
    if a.dot(b).abs() > 0.001 * a.length() * b.length() { fail Problem.sheared }
  }

  [x, y, z]
}

fn parse_axis(text: Str) -> Vec3<F64> {
  numbers = text.trim().strip_prefix("(") else fail Problem.bad_spacing
  vector_text.parse(numbers) else fail Problem.bad_spacing
}

fn millimeters_per_unit(field: Str?) -> F64 {
  quoted = field else return 1.0
  units = quoted.replace("\"", "")
  [x, y, z] = units.words().list() else fail Problem.bad_units
  if x != y or y != z { fail Problem.bad_units }
  match x {
    "um" | "µm" | "micron" | "microns" => 0.001
    "mm" => 1.0
    "cm" => 10.0
    "m" => 1000.0
    else => fail Problem.bad_units
  }
}
