// Reads a vector, as a scan's header or a line of the points gives it.
import vectors { Vec3, vec3 }

// Parses three finite numbers that are separated by spaces or commas.
pub fn parse(text: Str) -> Vec3<F64>? {
  spaced = text.replace(",", " ")
  [x, y, z] = spaced.words().list() else return none
  parsed = vec3(try x.to_float(), try y.to_float(), try z.to_float())
  if parsed.is_finite() { parsed } else { none }
}
