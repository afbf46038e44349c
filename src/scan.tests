import vectors { vec3 }

fn densities(format: Format, is_big_endian: Bool, stored: [u8]) -> List<Int> {
  scan = Scan { size: [2, 1, 1], spacing: vec3(1.0, 1.0, 1.0), format, is_big_endian }
  var levels = [u16(0); 2]
  scan.decode(stored, edit levels)
  levels.map(level => format.density(level))
}

test densities {
  :uint8, false, [7, 255]           => [7, 255]
  :uint16, false, [1, 2, 255, 255]  => [513, 65535]
  :uint16, true, [1, 2, 128, 0]     => [258, 32768]
  :int16, false, [255, 255, 0, 128] => [-1, -32768]
  :int16, true, [127, 255, 252, 24] => [32767, -1000]
}

test "fitting changes no distance by more than a part in 100,000, or in 1,000 if it's turned" (
  lengths: [u32; 3],
  pixel: u32,
  is_turned: Bool,
) {
  spacing = vec3(F64(lengths[0]), F64(lengths[1]), F64(lengths[2])).map(n => (n + 1.0) * 1e-5)
  fitted = Scan { size: [1, 1, 1], spacing, format: :uint8, is_turned }.fitted_to(
    (F64(pixel) + 1.0) * 1e-5
  )
  for axis in 0..3 {
    expect (fitted.spacing.component(axis) / spacing.component(axis) - 1.0).abs()
      < if is_turned { 1e-3 } else { 1e-5 }
  }
}

test "a line is limited in pixels if those are fine, and in voxels if they're coarse" {
  scan = Scan { size: [1, 1, 1], spacing: vec3(2.0, 0.5, 1.0), format: :uint8 }
  expect [0.1, 0.5, 1.5, 100.0].map(pitch => scan.most_pixels(64, pitch)) == [64, 64, 21, 1]
}
