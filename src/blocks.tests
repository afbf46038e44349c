import vectors { Vec3, vec3 }

fn scaled(parts: [i8; 3], scale: F64) -> Vec3<F64> {
  vec3(F64(parts[0]), F64(parts[1]), F64(parts[2])).scale(scale)
}

fn corner_at(line: Line, i: Count) -> Corner {
  Corner {
    x: line.x.at(i) >> (fraction_bits + bricks.x_bits),
    y: line.y.at(i) >> (fraction_bits + bricks.y_bits),
    z: line.z.at(i) >> (fraction_bits + bricks.z_bits),
  }
}

test "each sample in the scan is in one run, and each brick is in one block that it fits in" (
  rows: List<([i8; 3], [i8; 3])>,
) {
  size: [Extent; 3] = [3000, 400, 400]
  lines = rows.map(((start, step)) => {
    Line.from_voxels(vec3(1024.0, 128.0, 192.0) + scaled(start, 0.5), scaled(step, 0.0625))
      else panic("in range")
  })

  var earlier = Set<Corner>(), visits = List.filled(lines.size * 200, 0)
  for block in divide(lines.map(line => List.filled(1, line)), 200, size) {
    var needed = Set<Corner>()
    for run in block.runs {
      for i in Int(run.first)..Int(run.end) {
        visits[Int(run.picture) * 200 + i] += 1
        needed.add(corner_at(lines[run.picture], i))
      }
    }

    expect needed.size <= bricks_per_block and not earlier.has_any(needed)
    places = needed.map(brick => brick.x)
    expect (places.min(), places.max()) == (block.shelf.first, block.shelf.last)
    earlier.add_all(needed)
  }

  for at, count in visits {
    inside = lines[at / 200].clip(Span { first: 0, end: 200 }, size)
    expect count == if inside.first <= at % 200 < inside.end { 1 } else { 0 }
  }
}
