// Keeps a bounded set of small bricks of a scan in memory, and reads the others as they're needed.
//
// A brick has 64 by 16 by 16 cells. It's longest in x because that's how the file runs, so a longer
// row costs almost nothing to read. It repeats the first voxels of the next bricks, so that all
// eight corners of a cell are always in one brick.
import lru
import ./scan { Level, Scan }

pub const x_bits = 6
pub const y_bits = 4
pub const z_bits = 4

// A row runs along x, and a slice has the rows at one z.
pub const row_size = (1 << x_bits) + 1
const rows_per_slice = (1 << y_bits) + 1
const slices = (1 << z_bits) + 1
pub const slice_size = row_size * rows_per_slice
pub const brick_size = slice_size * slices

// A call to read costs about as much as copying this many bytes. So if the scan's rows are no
// longer than this, it's quicker to read through the gaps between a brick's rows than to skip them.
const max_bytes_to_read_through = 12 * 1024

// The part of a brick that's past the scan's edge holds leftovers, to which a blend gives no
// weight.
pub type Brick = List<Level> where it.size == brick_size

// The coordinates of a brick's first voxel.
pub data Corner { x: Int, y: Int, z: Int }

fn Corner.x_in_bricks(self) -> Int { @x >> x_bits }

fn Corner.along_x(self, bricks: Int) -> Corner { Corner { ..self, x: @x + (bricks << x_bits) } }

pub const max_shelf = 16

// Some bricks that are side by side, which can share their reads. It gives the places of the
// first and last along x, counted in bricks.
pub data Shelf { first: Int, last: Int } where first <= last < first + max_shelf

pub fn Shelf.of_one(place: Int) -> Shelf { Shelf { first: place, last: place } }

pub fn Shelf.joined(self, other: Shelf) -> Shelf {
  Shelf { first: min(@first, other.first), last: max(@last, other.last) }
}

pub type Capacity = Int where 1 <= it <= 1 << 20

pub type Bricks { pub readonly scan: Scan, loaded: lru.Lru<Corner, Brick>, stored: List<u8> }
  // However many bricks are asked for, no more than the capacity are kept.
  claim lru.is_within_limits(@loaded) and @loaded.entries.size <= @loaded.max_entries
  claim lru.is_well_formed(@loaded)
  // The buffer for reading doesn't grow with the scan either.
  claim @stored.size <= 200_000
  claim every method { @loaded.max_entries == old @loaded.max_entries }
  claim every method { identical(@scan, old @scan) }
  // A loaded brick has the scan's own voxels, whichever brick's memory it took over.
  claim every method {
    every file: List<u8> {
      if reads_agree_with(file) and (old self).agree_with(file) { @agree_with(file) }
    }
  }

// Whether every read so far has given the bytes that `file` has at its offset.
pub spec fn reads_agree_with(file: [u8]) -> Bool {
  every fetch(at, buffer, _) returned _ { appears_at(file, buffer, at) }
}

// Whether the part of a brick that's inside the scan has the scan's voxels.
pub spec fn has_voxels(brick: [Level], corner: Corner, scan: Scan, file: [u8]) -> Bool {
  has_voxels_before(brick_size, brick, corner.x, corner.y, corner.z, scan, file)
}

// The same, for just the rows that begin before the index `end`. The brick's corner is at x, y, z.
spec fn has_voxels_before(
  end: Int,
  brick: [Level],
  x: Int,
  y: Int,
  z: Int,
  scan: Scan,
  file: [u8],
) -> Bool {
  every slice in 0..min(slices, scan.size[2] - z) {
    every row in 0..min(rows_per_slice, scan.size[1] - y) {
      at = slice * slice_size + row * row_size
      at >= end or every column in 0..min(row_size, scan.size[0] - x) {
        brick.get(at + column) is some(level)
          and level == scan.level_in(file, x + column, y + row, z + slice)
      }
    }
  }
}

// Whether that's so of each of these bricks, which are side by side from `first` on.
spec fn is_shelf_filled_to(
  end: Int,
  bricks: [Brick],
  first: Corner,
  scan: Scan,
  file: [u8],
) -> Bool {
  every i in 0..bricks.size {
    has_voxels_before(end, bricks[i], first.x + i * (1 << x_bits), first.y, first.z, scan, file)
  }
}

pub spec fn Bricks.agree_with(self, file: [u8]) -> Bool {
  every entry in @loaded.entries { has_voxels(entry.value, entry.key, @scan, file) }
}

pub fn Bricks.new(scan: Scan, capacity: Capacity) -> Bricks {
  claim result.loaded.max_entries == capacity
  claim identical(result.scan, scan) and every file: List<u8> { result.agree_with(file) }

  Bricks { scan, loaded: lru.Lru.new(capacity, capacity), stored: [] }
}

// Passes a brick to `use`. If it isn't loaded, it's read along with the rest of `shelf`, which has
// to have it, or alone if that's none. Those bricks take the places of the ones that have gone
// unused longest. `read` has to fill its buffer from the given offset in the scan's file, or fail.
pub inline fn Bricks.with_brick<T: Plain, E>(
  edit self,
  corner: Corner,
  read: fn(Int, edit [u8]) fails E,
  use: fn([Level]) -> T,
  shelf: Shelf? = none,
) -> T {
  index = @loaded.find_index(corner)
    else @load(corner, shelf else Shelf.of_one(corner.x_in_bricks()), read)
  use(@loaded.value(index))
}

// Loads the whole shelf at `corner`'s y and z, and returns the index of that corner's brick.
fn Bricks.load<E>(
  edit self,
  corner: Corner,
  shelf: Shelf,
  read: fn(Int, edit [u8]) fails E,
) -> Int {
  require shelf.first <= corner.x_in_bricks() <= shelf.last,
    shelf.last - shelf.first < @loaded.max_entries
  claim if succeeds {
    0 <= result < @loaded.entries.size and @loaded.entries[result].key == corner
  }

  first = corner.along_x(shelf.first - corner.x_in_bricks())
  var bricks = List<Brick>()
  for taken in 0..=shelf.last - shelf.first {
    invariant every file: List<u8> {
      if (old self).agree_with(file) { @agree_with(file) }
    }

    bricks.push(@spare_brick(taken))
  }

  read_bricks(@scan, first, read, edit @stored, edit bricks)
  for i, brick in take bricks { _ = @loaded.put(first.along_x(i), brick, 1) }

  @loaded.peek_index(corner) else panic("a brick that was just loaded is there")
}

// Reads bricks that are side by side, from `corner` on. `stored` is scratch space, for the bytes as
// they're stored.
fn read_bricks<E>(
  scan: Scan,
  corner: Corner,
  read: fn(Int, edit [u8]) fails E,
  edit stored: List<u8>,
  edit bricks: [Brick],
) {
  require 1 <= bricks.size <= max_shelf
  claim stored.size <= max(old stored.size, 200_000)
  claim every file: List<u8> {
    if succeeds and reads_agree_with(file) {
      is_shelf_filled_to(brick_size, bricks, corner, scan, file)
    }
  }

  width = min((bricks.size << x_bits) + 1, scan.size[0] - corner.x)
  rows = min(rows_per_slice, scan.size[1] - corner.y)
  stride = scan.row_bytes()
  rows_per_read = if stride <= max_bytes_to_read_through { rows } else { 1 }
  read_size = (rows_per_read - 1) * stride + width * scan.format.bytes
  stored.grow_to(read_size, 0)

  for slice in 0..min(slices, scan.size[2] - corner.z) {
    for row in 0..rows {
      invariant every file: List<u8> {
        if reads_agree_with(file) {
          is_shelf_filled_to(slice * slice_size + row * row_size, bricks, corner, scan, file)
        }
      }

      // Rows that are read together are still there after the first of them.
      invariant every file: List<u8> {
        if reads_agree_with(file) and row > 0 and rows_per_read > 1 {
          start = scan.offset_of(corner.x, corner.y, corner.z + slice)
          appears_at(file, stored[..read_size], start)
        }
      }

      row_in_read = row % rows_per_read
      if row_in_read == 0 {
        offset = scan.offset_of(corner.x, corner.y + row, corner.z + slice)
        fetch(offset, edit stored[..read_size], read)
      }

      at = slice * slice_size + row * row_size
      decode_row(scan, stored[row_in_read * stride..], width, at, edit bricks)
    }
  }
}

// Shares out `width` stored voxels among the bricks' rows that begin at the index `at`.
inline fn decode_row(scan: Scan, stored: [u8], width: Int, at: Int, edit bricks: [Brick]) {
  claim every i in 0..bricks.size {
    is_decoded(scan, stored, width, at, i, (old bricks)[i], bricks[i])
  }

  for i in 0..bricks.size {
    x = i << x_bits
    end = at + min(row_size, width - x)
    scan.decode(stored[x * scan.format.bytes..], edit bricks[i][at..end])
  }
}

spec fn is_decoded(
  scan: Scan,
  stored: [u8],
  width: Int,
  at: Int,
  i: Int,
  before: Brick,
  after: Brick,
) -> Bool {
  x = i * (1 << x_bits)
  every k in 0..brick_size {
    if at <= k < at + min(row_size, width - x) {
      scan.format.density(after[k]) == scan.density_at(stored, (x + k - at) * scan.format.bytes)
    } else {
      after[k] == before[k]
    }
  }
}

// Every read goes through here, since a claim can't name the calls of a closure.
fn fetch<E>(at: Int, edit buffer: [u8], read: fn(Int, edit [u8]) fails E) { read(at, edit buffer) }

// `taken` is how many spares are already out, which count toward the capacity.
fn Bricks.spare_brick(edit self, taken: Size) -> Brick {
  if @loaded.size() + taken < @loaded.max_entries { return List.filled(brick_size, u16(0)) }
  (_, oldest) = @loaded.pop_oldest() else panic("a full set of bricks isn't empty")
  oldest
}
