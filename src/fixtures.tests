// Scans and plans for the tests, and a plain way to sample a scan that shares nothing with the
// program's.
import vectors { Vec3, vec3 }
import ./plan { Plan }
import ./scan { Extent, Scan }
import ./track

// The points are in voxels of this `spacing`, and the other lengths are in millimeters.
pub fn plan_for(
  points: [Vec3<F64>],
  radius: F64,
  pitch: F64 = 1.0,
  roll: F64 = 0.0,
  spacing: Vec3<F64> = vec3(1.0, 1.0, 1.0),
) -> Plan {
  Plan.new(track.trace(points.map(point => point.times(spacing)), pitch, roll), pitch, radius)
}

pub fn straight(length: F64, pitch: F64, radius: F64) -> Plan {
  plan_for([Vec3.zero(), vec3(0.0, 0.0, length)], radius, pitch)
}

pub fn is_near(a: Vec3<F64>, b: Vec3<F64>, tolerance: F64 = 1e-9) -> Bool {
  (a - b).length() < tolerance
}

// A scan of little-endian uint16s that's never stored, since each voxel is a hash of its position
// in the file. Neighbors are unrelated, so a wrong voxel or a wrong weight shows.
pub fn noise_scan(size: [Extent; 3]) -> Scan {
  Scan { size, spacing: vec3(1.0, 1.0, 1.0), format: :uint16 }
}

fn noise(index: Int) -> u16 {
  mixed = u64(index + 1) *% 0x9e37_79b9_7f4a_7c15
  u16(((mixed ^ (mixed >> 29)) *% 0xbf58_476d_1ce4_e5b9) >> 48)
}

pub fn noise_at(size: [Extent; 3], x: Int, y: Int, z: Int) -> u16 {
  require 0 <= x < size[0], 0 <= y < size[1], 0 <= z < size[2]

  noise(x + size[0] * y + size[0] * size[1] * z)
}

pub fn read_noise(size: [Extent; 3], at: Int, edit buffer: [u8]) {
  require at >= 0, at % 2 == 0, at + buffer.size <= 2 * size[0] * size[1] * size[2]

  for i in 0..buffer.size / 2 { buffer.store_le16(2 * i, noise(at / 2 + i)) }
}

// Trilinear interpolation in floats, or none outside the scan. It panics if it needs a voxel that
// the scan doesn't have.
pub fn interpolate_noise(size: [Extent; 3], point: Vec3<F64>) -> F64? {
  for axis in 0..3 {
    if not (0.0 <= point.component(axis) <= F64(size[axis] - 1)) { return none }
  }

  var sum = 0.0
  for (x, x_share) in neighbors(point.x) {
    for (y, y_share) in neighbors(point.y) {
      for (z, z_share) in neighbors(point.z) {
        sum += x_share * y_share * z_share * F64(noise_at(size, x, y, z))
      }
    }
  }

  sum
}

fn neighbors(position: F64) -> List<(Int, F64)> {
  below = position.floor().to_int() else panic("it's inside the scan")
  past = position - F64(below)
  if past == 0.0 { [(below, 1.0)] } else { [(below, 1.0 - past), (below + 1, past)] }
}
