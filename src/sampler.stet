// Samples a scan along a line, by stepping through one brick after another.
import ./bricks { Bricks, Corner, brick_size, layer_size, row_size, x_bits, y_bits, z_bits }
import ./scan { Level }
import ./stepping { Count, Line, Span, blend, fraction_bits, weight_of }

// A sample is `repeated` if a bend shows the same material somewhere else too.
pub type Sample = missing | found(Level) | repeated(Level)

pub fn Sample.level(self) -> Level? {
  match self {
    :missing => none
    :found(level) | :repeated(level) => level
  }
}

pub fn Sample.mark_repeated(edit self) {
  // Hatching changes no density, and puts no material where there's none.
  claim @level() == (old self).level()
  claim not (self is :found(_))

  if self is :found(level) { self = :repeated(level) }
}

// Sets the samples of `line` that are in `span`. `read` is as for `Bricks.with_brick`.
pub fn sample_line<E>(
  line: Line,
  span: Span,
  edit bricks: Bricks,
  read: fn(Int, edit [u8]) fails E,
  edit samples: [Sample],
) {
  require span.end <= samples.size

  // A sample is missing exactly when it's outside the scan.
  claim if succeeds {
    every i in span.first..span.end {
      (samples[i] is :missing) == not line.is_inside(i, (old bricks).scan.size)
    }
  }

  inside = line.clip(span, bricks.scan.size)
  samples[span.first..inside.first].fill(:missing)
  samples[inside.end..span.end].fill(:missing)

  var next = inside.first
  while next < inside.end {
    invariant inside.first <= next <= inside.end
    invariant every i in span.first..span.end {
      if i < inside.first or i >= inside.end {
        samples[i] is :missing
      } else {
        i >= next or samples[i] is :found(_)
      }
    }

    corner = Corner {
      x: brick_start(line.x.at(next), x_bits),
      y: brick_start(line.y.at(next), y_bits),
      z: brick_start(line.z.at(next), z_bits),
    }

    first = next
    next += bricks.with_brick(corner, read, brick => {
      step_through(brick, corner, line, first, edit samples[first..inside.end])
    })
  }
}

inline fn brick_start(position: Int, bits: Int) -> Int {
  (position >> (fraction_bits + bits)) << bits
}

// Fills `samples`, beginning with the line's sample `first`, until the line leaves the brick.
// Returns how many it filled.
inline fn step_through(
  brick: [Level],
  corner: Corner,
  line: Line,
  first: Count,
  edit samples: [Sample],
) -> Size {
  require brick.size == brick_size
  claim result <= samples.size and every i in 0..result { samples[i] is :found(_) }

  var x = line.x.at(first) - (corner.x << fraction_bits)
  var y = line.y.at(first) - (corner.y << fraction_bits)
  var z = line.z.at(first) - (corner.z << fraction_bits)
  for filled in 0..samples.size {
    (column, row, layer) = (x >> fraction_bits, y >> fraction_bits, z >> fraction_bits)
    if not (0 <= column < 1 << x_bits and 0 <= row < 1 << y_bits and 0 <= layer < 1 << z_bits) {
      return filled
    }

    near = layer * layer_size + row * row_size + column
    far = near + layer_size
    corners = [
      brick[near],
      brick[near + 1],
      brick[near + row_size],
      brick[near + row_size + 1],
      brick[far],
      brick[far + 1],
      brick[far + row_size],
      brick[far + row_size + 1],
    ]

    samples[filled] = :found(blend(corners, weight_of(x), weight_of(y), weight_of(z)))
    x += line.x.step
    y += line.y.step
    z += line.z.step
  }

  samples.size
}
