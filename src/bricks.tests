import ./fixtures { noise_at, noise_scan, read_noise }

type Unreadable {}

fn expect_voxels(brick: [Level], corner: Corner, size: [scan.Extent; 3]) {
  for z in corner.z..min(corner.z + 17, size[2]) {
    for y in corner.y..min(corner.y + 17, size[1]) {
      for x in corner.x..min(corner.x + 65, size[0]) {
        at = ((z - corner.z) * 17 + y - corner.y) * 65 + x - corner.x
        expect brick[at] == noise_at(size, x, y, z)
      }
    }
  }
}

test "a brick has the scan's voxels, whether its rows are read together or singly" {
  size: [scan.Extent; 3] = [each(70, 6200), 20, 18]
  corner = Corner { x: each(0, 64), y: each(0, 16), z: each(0, 16) }
  var bricks = Bricks.new(noise_scan(size), 1)
  bricks.with_brick(
    corner,
    (at, edit buffer) => read_noise(size, at, edit buffer),
    brick => expect_voxels(brick, corner, size),
  )
}

test "bricks that are read together have their own voxels, and take no more reads than one" {
  // The shelf ends with a whole brick, or at the scan's edge.
  size: [scan.Extent; 3] = [each(1089, 6200, 1025, 1030), 20, 18]
  var bricks = Bricks.new(noise_scan(size), 16), reads = 0
  for (y, rows) in [(0, 17), (16, 4)] {
    reads = 0
    for place in reverse 1..=16 {
      corner = Corner { x: 64 * place, y, z: 16 }
      bricks.with_brick(
        corner,
        (at, edit buffer) => {
          reads += 1
          read_noise(size, at, edit buffer)
        },
        brick => expect_voxels(brick, corner, size),
        Shelf { first: 1, last: 16 },
      )
    }

    expect reads == if size[0] == 6200 { 2 * rows } else { 2 }
  }
}

type BrickNumber = Int where 0 <= it < 6

test "only the most recently used bricks stay loaded" (visits: List<BrickNumber>) {
  size: [scan.Extent; 3] = [6 * 64, 1, 1]
  var bricks = Bricks.new(noise_scan(size), 3), recent = List<Int>()
  for number in visits {
    var was_read = false
    first = bricks.with_brick(
      Corner { x: 64 * number, y: 0, z: 0 },
      (at, edit buffer) => {
        was_read = true
        read_noise(size, at, edit buffer)
      },
      brick => brick[0],
    )

    expect first == noise_at(size, 64 * number, 0, 0)
    expect was_read == not recent.has(number)
    recent.retain(other => other != number)
    recent.insert(0, number)
    recent.truncate(3)
    expect bricks.loaded.size() == recent.size
  }
}

test "a brick that couldn't be read isn't kept" {
  var bricks = Bricks.new(noise_scan([4, 4, 4]), 1)
  corner = Corner { x: 0, y: 0, z: 0 }
  expect bricks.with_brick(
    corner,
    (_, edit _buffer) => fail Unreadable {},
    brick => brick[0],
  ) fails Unreadable {}
  expect bricks.loaded.size() == 0
}
