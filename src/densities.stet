// Writes a cut's densities as a flat NRRD picture, for measuring.
//
// A 32-bit float holds any of a scan's densities exactly, and has NaN to spare for a missing one.
import ./cut { Cut }
import ./scan { Format }

const missing_bits: u32 = 0x7fc0_0000

pub fn write<E>(cut: Cut, format: Format, pitch: F64, add: fn([u8]) fails E) {
  add("NRRD0004\ntype: float\ndimension: 2\nsizes: {cut.width} {cut.height}\n")
  add("spacings: {pitch} {pitch}\nunits: \"mm\" \"mm\"\nendian: little\nencoding: raw\n\n")

  var bytes = List.filled(4 * 16384, u8(0))
  for samples in cut.samples.chunks(16384) {
    for i, sample in samples {
      bits = match sample {
        :missing => missing_bits
        :found(level) | :repeated(level) => F32(format.density(level)).bits()
      }

      bytes.store_le32(4 * i, bits)
    }

    add(bytes[..4 * samples.size])
  }
}
