import ./sampler { Sample }

test "a hatched sample keeps its density, and only a missing one is NaN" {
  samples: List<Sample> = [:found(0), :repeated(65535), :missing, :repeated(32768)]
  var file = List<u8>()
  write(Cut { width: 2, height: 2, samples }, :int16, 0.5, bytes => file.extend(bytes))
  (_, some(floats)) = file.cut_bytes("\n\n") else panic("it has a header")
  expect floats.load_le32s(bits => "{F32.from_bits(bits)}").join(" ") == "-32768 32767 NaN 0"
}
