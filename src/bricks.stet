// Keeps a bounded set of small bricks of a scan in memory, and reads the others as they're needed.
//
// A brick has 64 by 16 by 16 cells. It's longest in x because that's how the file runs, so a longer
// row costs almost nothing to read. It repeats the first voxels of the next bricks, so that all
// eight corners of a cell are always in one brick.
import lru
import ./scan { Level, Scan }

pub const x_bits = 6
pub const y_bits = 4
pub const z_bits = 4

pub const row_size = (1 << x_bits) + 1
const rows_per_layer = (1 << y_bits) + 1
const layers = (1 << z_bits) + 1
pub const layer_size = row_size * rows_per_layer
pub const brick_size = layer_size * layers

// A call to read costs about as much as copying this many bytes. So if the scan's rows are no
// longer than this, it's quicker to read through the gaps between a brick's rows than to skip them.
const max_bytes_to_read_through = 12 * 1024

// The part of a brick that's past the scan's edge holds leftovers, to which a blend gives no
// weight.
pub type Brick = List<Level> where it.size == brick_size

// The coordinates of a brick's first voxel.
pub data Corner { x: Int, y: Int, z: Int }

pub type Capacity = Int where 1 <= it <= 1 << 20

pub type Bricks { pub readonly scan: Scan, loaded: lru.Lru<Corner, Brick>, stored: List<u8> }
  // However many bricks are asked for, no more than the capacity are kept.
  claim lru.is_within_limits(@loaded) and @loaded.entries.size <= @loaded.max_entries
  claim every method { @loaded.max_entries == old @loaded.max_entries }

pub fn Bricks.new(scan: Scan, capacity: Capacity) -> Bricks {
  claim result.loaded.max_entries == capacity

  Bricks { scan, loaded: lru.Lru.new(capacity, capacity), stored: [] }
}

// Passes a brick to `use`. If it isn't loaded, it takes the place of the one that has gone unused
// longest. `read` has to fill its buffer from the given offset in the scan's file, or fail.
pub inline fn Bricks.with_brick<T: Plain, E>(
  edit self,
  corner: Corner,
  read: fn(Int, edit [u8]) fails E,
  use: fn([Level]) -> T,
) -> T {
  index = @loaded.find_index(corner) else @load(corner, read)
  use(@loaded.value(index))
}

fn Bricks.load<E>(edit self, corner: Corner, read: fn(Int, edit [u8]) fails E) -> Int {
  var brick = @spare_brick()
  width = min(row_size, @scan.size[0] - corner.x)
  rows = min(rows_per_layer, @scan.size[1] - corner.y)
  stride = @scan.row_bytes()
  rows_per_read = if stride <= max_bytes_to_read_through { rows } else { 1 }
  read_size = (rows_per_read - 1) * stride + width * @scan.format.bytes
  @stored.grow_to(read_size, 0)

  for layer in 0..min(layers, @scan.size[2] - corner.z) {
    for row in 0..rows {
      row_in_read = row % rows_per_read
      if row_in_read == 0 {
        read(@scan.offset_of(corner.x, corner.y + row, corner.z + layer), edit @stored[..read_size])
      }

      at = layer * layer_size + row * row_size
      @scan.decode(@stored[row_in_read * stride..], edit brick[at..at + width])
    }
  }

  _ = @loaded.put(corner, brick, 1)
  @loaded.peek_index(corner) else panic("a brick that was just loaded is there")
}

fn Bricks.spare_brick(edit self) -> Brick {
  if @loaded.size() < @loaded.max_entries { return List.filled(brick_size, u16(0)) }
  (_, oldest) = @loaded.pop_oldest() else panic("a full set of bricks isn't empty")
  oldest
}
