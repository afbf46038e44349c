// Writes a cut's densities and its hatching as flat NRRD pictures, for measuring.
import ./cut { Cut }
import ./scan { Format }

const missing_bits: u32 = 0x7fc0_0000

fn header(cut: Cut, pixel_type: Str, pitch: F64) -> Text {
  "NRRD0004\ntype: {pixel_type}\ndimension: 2\nsizes: {cut.width} {cut.height}\n"
    + "spacings: {pitch} {pitch}\nunits: \"mm\" \"mm\"\nendian: little\nencoding: raw\n\n"
}

// A 32-bit float holds any of a scan's densities exactly, and has NaN to spare for a missing one.
pub fn write_densities<E>(cut: Cut, format: Format, pitch: F64, add: fn([u8]) fails E) {
  add(header(cut, "float", pitch))

  var bytes = List.filled(4 * 16384, u8(0))
  for samples in cut.samples.chunks(16384) {
    for i, sample in samples {
      bits = match sample {
        :missing => missing_bits
        :clear(level) | :hatched(level) => F32(format.density(level)).bits()
      }

      bytes.store_le32(4 * i, bits)
    }

    add(bytes[..4 * samples.size])
  }
}

pub fn write_hatching<E>(cut: Cut, pitch: F64, add: fn([u8]) fails E) {
  add(header(cut, "uint8", pitch))
  for samples in cut.samples.chunks(65536) { add(samples.map(sample => sample.hatching())) }
}
