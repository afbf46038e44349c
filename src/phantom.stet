// Makes up a scan of a tusk, to try the program on: a tapering spiral whose growth layers are
// nested cones, as a real one's are.
import math { tau }
import vectors { Vec3, vec3 }

// How many voxels wide the scan is.
pub type Width = Int where 16 <= it <= 4096

// Lengths are in millimeters, and angles are in radians about `axis`.
const block = vec3(400.0, 320.0, 160.0)
const axis = vec3(180.0, 125.0, 0.0)
const sweep = 4.0
const base_radius = 36.0
const layer_length = 34.0

const air = 2000.0
const dentin = 30000.0
const cementum = 21000.0

fn spiral_radius(angle: F64) -> F64 { 178.0 - 18.0 * angle }
fn spiral_height(angle: F64) -> F64 { 45.0 + 22.0 * angle }
fn spiral_length(angle: F64) -> F64 { (178.0 - 9.0 * angle) * angle }

fn spacing(width: Width) -> F64 { block.x / F64(width) }

// Nine points along the core, as a file for the cut command.
pub fn core_points(width: Width) -> Text {
  var text = "# x y z, in voxels\n"
  for i in 0..=8 {
    angle = sweep * F64(i) / 8.0
    radius = spiral_radius(angle)
    point = axis + vec3(radius * angle.cos(), radius * angle.sin(), spiral_height(angle))
    voxel = point.scale(1.0 / spacing(width))
    text.add("{voxel.x.to_fixed(1)} {voxel.y.to_fixed(1)} {voxel.z.to_fixed(1)}\n")
  }

  text
}

// Writes the NRRD file a slice at a time, so that it can be larger than memory.
pub fn write_scan<E>(width: Width, add: fn([u8]) fails E) {
  (height, depth) = (width * 4 / 5, width * 2 / 5)
  side = spacing(width)
  add("NRRD0004\ntype: uint16\ndimension: 3\nsizes: {width} {height} {depth}\n")
  add("spacings: {side} {side} {side}\nendian: little\nencoding: raw\n\n")

  var slice = List.filled(2 * width * height, u8(0))
  for z in 0..depth {
    slice.parallel_chunks(2 * width, (start, edit row) => {
      y = start / (2 * width)
      for x in 0..width {
        density = density_at(vec3(F64(x), F64(y), F64(z)).scale(side)) + grain(x, y, z)
        row.store_le16(2 * x, u16(density.to_int() else panic("densities are finite")))
      }
    })

    add(slice)
  }
}

fn density_at(point: Vec3<F64>) -> F64 {
  flat = (point - axis).xy()
  angle = flat.y.atan2(flat.x).floor_mod(tau)
  if angle >= sweep { return air }

  (outward, upward) = (flat.length() - spiral_radius(angle), point.z - spiral_height(angle))
  from_core = (outward * outward + upward * upward).sqrt()
  under_surface = base_radius * (1.0 - (angle / sweep).powi(3)).sqrt() - from_core
  if under_surface <= 0.0 { return air }

  // Each layer was once the wall of the pulp cavity, which is the hollow cone at the base.
  age = (spiral_length(angle) + 3.5 * from_core - 120.0) / layer_length
  years = age + 0.15 * (1.7 * age).sin()
  layered = dentin - 9000.0 * (0.5 + 0.5 * (tau * years).cos()).powi(4)
  tissue = cementum + (layered - cementum) * edge(under_surface - 2.5)
  air + (tissue - air) * edge(under_surface) * edge(age * 8.0)
}

// Rises from 0 to 1 over a millimeter and a half, as a scanner blurs an edge.
fn edge(depth: F64) -> F64 { (depth / 1.5).clamp(0.0, 1.0) }

// The scanner's noise, from 0 to 1,023.
fn grain(x: Int, y: Int, z: Int) -> F64 {
  mixed = u64((z << 26) | (y << 13) | x) *% 0x9e37_79b9_7f4a_7c15
  F64(((mixed ^ (mixed >> 31)) *% 0xbf58_476d_1ce4_e5b9) >> 54)
}
