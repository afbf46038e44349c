import codec

expect adler32("Wikipedia") == 0x11e6_0398

// These bytes came from Python's zlib and struct. test/pictures.py decodes larger files.
test "one pixel" {
  var file = List<u8>()
  write(1, 1, [0, 10, 20, 30], bytes => file.extend(bytes))
  expect codec.hex(file)
    == "89504e470d0a1a0a"
      + "0000000d4948445200000001000000010802000000907753de"
      + "00000002494441547801ec1a7ed2"
      + "0000000949444154010400fbff000a141e5e06ea5c"
      + "00000004494441540068003df48f318e"
      + "0000000049454e44ae426082"
}
