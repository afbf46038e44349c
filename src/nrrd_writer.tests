import ./sampler { Sample }

test "a hatched sample keeps its density, and only a missing one is NaN" {
  samples: List<Sample> = [:clear(0), :hatched(65535), :missing, :hatched(32768)]
  var file = List<u8>()
  write_densities(Cut { width: 2, height: 2, samples }, :int16, 0.5, bytes => file.extend(bytes))
  (_, some(floats)) = file.cut_bytes("\n\n") else panic("it has a header")
  expect floats.load_le32s(bits => "{F32.from_bits(bits)}").join(" ") == "-32768 32767 NaN 0"
}

test "only a hatched sample has a 1, in a picture of any size" {
  (width, height) = each((1, 1), (3, 2), (256, 256), (257, 256))
  kinds: List<Sample> = [:hatched(0), :clear(1), :missing, :hatched(65535), :clear(0)]
  samples = List.filled_by(width * height, i => kinds[i % 5])
  var file = List<u8>()
  write_hatching(Cut { width, height, samples }, 0.25, bytes => file.extend(bytes))
  (head, some(flags)) = file.cut_bytes("\n\n") else panic("it has a header")
  expect head.utf8_lossy()
    == "NRRD0004\ntype: uint8\ndimension: 2\nsizes: {width} {height}\nspacings: 0.25 0.25\n"
      + "units: \"mm\" \"mm\"\nendian: little\nencoding: raw"
  expect flags.size == samples.size
  for i, flag in flags { expect flag == [1, 0, 0, 1, 0][i % 5] }
}
