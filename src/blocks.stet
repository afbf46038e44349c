// Groups the samples of some pictures by where they are, so that each brick is read only once.
//
// The scan is divided into blocks, and one block's bricks are as many as a processor keeps loaded.
import ./bricks { Corner, Shelf }
import ./scan { Extent }
import ./stepping { Count, Line, Span, Walk, fraction_bits, one_voxel }

// A block's shape. It's a whole shelf long in x, since bricks that are side by side in the file can
// share their reads.
const bricks_along_x = bricks.max_shelf
const bricks_along_y = 2
const bricks_along_z = 2
pub const bricks_per_block = bricks_along_x * bricks_along_y * bricks_along_z

// The part of a picture's row that's in one block. There can be a million, so they're kept small.
pub data Run { picture: u32, row: u32, first: u32, end: u32 }

// `shelf` has the bricks that the runs reach, along x.
pub data Block { runs: List<Run>, shelf: Shelf }

pub spec fn Run.has(self, picture: Int, row: Int, i: Int) -> Bool {
  @picture == picture and @row == row and @first <= i < @end
}

// Whether a sample is in this run of this block, or in a later one.
pub spec fn is_to_come(
  blocks: [Block],
  block: Int,
  run: Int,
  picture: Int,
  row: Int,
  i: Int,
) -> Bool {
  any b in 0..blocks.size {
    any r in 0..blocks[b].runs.size {
      (b > block or (b == block and r >= run)) and blocks[b].runs[r].has(picture, row, i)
    }
  }
}

// Each picture has a line for each row, with `width` samples. `size` is the scan's.
pub fn divide(pictures: [List<Line>], width: Count, size: [Extent; 3]) -> List<Block> {
  // No sample that's inside the scan is left out.
  claim every picture in 0..pictures.size {
    every row in 0..pictures[picture].size {
      every i in 0..width {
        if pictures[picture][row].is_inside(i, size) { is_to_come(result, 0, 0, picture, row, i) }
      }
    }
  }

  var blocks = List<Block>(), indexes = Map<Corner, Size>()
  for picture, lines in pictures {
    for row, line in lines {
      inside = line.clip(Span { first: 0, end: width }, size)
      var first = inside.first
      while first < inside.end {
        (x, x_end) = block_at(line.x, first, bricks_along_x << bricks.x_bits)
        (y, y_end) = block_at(line.y, first, bricks_along_y << bricks.y_bits)
        (z, z_end) = block_at(line.z, first, bricks_along_z << bricks.z_bits)
        end = min(min(x_end, y_end), min(z_end, inside.end))
        index = indexes.get_or_insert(Corner { x, y, z }, blocks.size)
        shelf =
          Shelf.of_one(brick_at(line.x, first)).joined(Shelf.of_one(brick_at(line.x, end - 1)))
        if index == blocks.size { blocks.push(Block { runs: [], shelf }) }
        blocks[index].shelf = blocks[index].shelf.joined(shelf)
        blocks[index].runs.push(Run {
          picture: u32(picture),
          row: u32(row),
          first: u32(first),
          end: u32(end),
        })

        first = end
      }
    }
  }

  blocks
}

// The place along x of a sample's brick, counted in bricks.
inline fn brick_at(walk: Walk, sample: Count) -> Int {
  walk.at(sample) >> (fraction_bits + bricks.x_bits)
}

// Along one axis, where a block is `voxels` long, returns the first voxel of a sample's block, and
// the first sample that's past it.
inline fn block_at(walk: Walk, sample: Count, voxels: Int) -> (Int, Int) {
  size = voxels * one_voxel
  within = walk.at(sample) % size
  room = if walk.step < 0 { within } else { size - 1 - within }
  steps = if walk.step == 0 { stepping.max_samples } else { room / walk.step.abs() + 1 }
  ((walk.at(sample) - within) >> fraction_bits, sample + steps)
}
