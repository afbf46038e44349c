// Writes an RGB picture as a PNG file. The pixels aren't compressed, which is the fastest to write.
import crc

const max_block_bytes = 65535

// `rows` is the picture as PNG has it: each row is a zero, for no filter, and then its pixels.
pub fn write<E>(width: Size, height: Size, rows: [u8], add: fn([u8]) fails E) {
  require width > 0, height > 0, rows.size == height * (1 + 3 * width)

  add([0x89, 'P', 'N', 'G', '\r', '\n', 0x1a, '\n'])
  eight_bit_rgb: [u8; 5] = [8, 2, 0, 0, 0]
  write_chunk("IHDR", concat([u32(width).be_bytes(), u32(height).be_bytes()]), eight_bit_rgb, add)

  // The data chunks add up to one zlib stream: a header, stored blocks and a checksum.
  write_chunk("IDAT", [0x78, 0x01], [], add)
  for start in 0..rows.size by max_block_bytes {
    block = rows[start..min(start + max_block_bytes, rows.size)]
    var head: List<u8> = [if start + block.size == rows.size { 1 } else { 0 }]
    head.put_le16(u16(block.size))
    head.put_le16(~u16(block.size))
    write_chunk("IDAT", head, block, add)
  }

  write_chunk("IDAT", adler32(rows).be_bytes(), [], add)
  write_chunk("IEND", [], [], add)
}

// The chunk's data comes in two parts, so that a block needn't be copied to join its head.
fn write_chunk<E>(kind: Str, head: [u8], rest: [u8], add: fn([u8]) fails E) {
  add(u32(head.size + rest.size).be_bytes())
  add(kind)
  add(head)
  add(rest)
  add(crc.crc32(crc.crc32(crc.crc32(0, kind), head), rest).be_bytes())
}

fn adler32(bytes: [u8]) -> u32 {
  var sum = 1, sum_of_sums = 0
  for part in bytes.chunks(1 << 20) {
    for byte in part {
      sum += byte
      sum_of_sums += sum
    }

    sum %= 65521
    sum_of_sums %= 65521
  }

  u32((sum_of_sums << 16) | sum)
}
