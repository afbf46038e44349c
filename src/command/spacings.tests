// Spacings that were rounded or turned, and pixels that are coarser than the scan's.
import random
import vectors { Vec3 }
import server/scenarios { run_command, write_file }
import ../fixtures { noise_at }
import ../main { with_tool }
import ../scan { Extent }
import ./inputs { Axis, noise_file, nrrd_file, scan_of_rows, spacings, striped_scan }
import ./outputs { printed, saved_densities }

test "a cut along the grid is exact though the header's spacings were rounded" with scenarios {
  with_tool(() => {
    write_file("stripes", striped_scan(2, 100, spacings(0.0999999, 0.0999999, 0.1)))
    write_file("points", "0 0 0\n0 0 99")
    expect run_command("cut stripes points -o out -r 0.01 --every 99").exit_code == 0
    expect saved_densities("lengthwise").1 == "0 65535 ".repeat(50).trim()
  })
}

type Doublings = Int where 0 <= it <= 2

test "however its lengths were rounded, a cut along the grid stays on the voxels" (
  axis: Axis,
  doublings: [Doublings; 3],
  errors: [i8; 3],
  pixel: Doublings?,
  has_directions: Bool,
) with scenarios {
  // Each length is meant to be a whole number of tenths, and is off by up to 4 parts in a million.
  // A pixel is a voxel of the path's axis, or a whole part of one, or a whole number of them.
  tenths = List.filled_by(3, i => 1 << doublings[i])
  pixel_tenths = pixel.map(times => 1 << times) else tenths.min() else panic("there are 3")
  [x, y, z] = List.filled_by(3, i => F64(tenths[i]) / 10.0 * (1.0 + 3e-8 * F64(errors[i])))
    else panic("there are 3")
  lengths = if has_directions {
    "space directions: ({x},0,0) (0,{y},0) (0,0,{z})"
  } else {
    spacings(x, y, z)
  }

  option = if pixel is none { "" } else { "--pixel {F64(pixel_tenths) / 10.0}" }
  with_tool(() => {
    write_file("stripes", striped_scan(axis, 101, lengths))
    write_file("points", "0 0 0\n" + ["100 0 0", "0 100 0", "0 0 100"][axis])
    expect run_command("cut stripes points -o out -r 0.01 --every 999 {option}").exit_code == 0
    columns = saved_densities("lengthwise").1
    expect columns.words().count() == 100 * tenths[axis] / pixel_tenths + 1
    for i, density in columns.words().list() {
      if i * pixel_tenths % tenths[axis] == 0 {
        expect density == "{i * pixel_tenths / tenths[axis] % 2 * 65535}"
      }
    }
  })
}

// Cuts along the middle of a scan of noise that's 3 voxels wide, and checks that each pixel of the
// lengthwise picture is its voxel, with no warning.
fn expect_exact_cut(axis: Axis, length: Extent, directions: Str, options: Str) {
  size: [Extent; 3] = [[length, 3, 3], [3, length, 3], [3, 3, length]][axis]
  write_file("noise", noise_file(size, "space directions: {directions}"))
  ends = [0, length - 1].map(end => [0, 1, 2].map(i => if i == axis { "{end}" } else { "1" }))
  write_file("points", ends.map(end => end.join(" ")).join("\n"))
  expect run_command("cut noise points -o out --every 9999 {options}").stdout.lines().size == 3

  stored = List.filled_by(3 * length, i => {
    (along, down) = (i % length, i / length)
    [x, y, z] = [[along, down, 1], [1, along, down], [1, down, along]][axis]
    "{noise_at(size, x, y, z)}"
  })

  is_exact = saved_densities("lengthwise").1 == stored.join(" ")
  expect is_exact
}

// Cubes of 0.5 mm, turned by 20 degrees and written to four places.
const turned_cubes = "(0.4698,0.1710,0) (-0.1710,0.4698,0) (0,0,0.5000)"

test "a cut along a turned grid has the stored values, right up to its edges" with scenarios {
  with_tool(() => expect_exact_cut(2, 2000, turned_cubes, each("-r 0.5", "-r 0.5 --pixel 0.5")))
}

test "and so it does however the grid is turned, and along any axis" (
  seed: u64,
  axis: Axis,
  has_pixel: Bool,
) with scenarios {
  // Four places give a side of 0.2 mm or more to within a part in 2,000.
  var rng = random.new(seed)
  side = F64.from_decimal(20 + rng.below(100), -2)
  x = Vec3<F64>.zero().map(_ => rng.float() - 0.5).normalize_or_zero()
  y = x.cross(Vec3<F64>.zero().map(_ => rng.float() - 0.5)).normalize_or_zero()
  directions = [x, y, x.cross(y)].map(unit => {
    step = unit.scale(side)
    "({step.x.to_fixed(4)},{step.y.to_fixed(4)},{step.z.to_fixed(4)})"
  })

  options = "-r {1.5 * side} {if has_pixel { "--pixel {side}" } else { "" }}"
  with_tool(() => expect_exact_cut(axis, 100, directions.join(" "), options))
}

test "a thin layer keeps its depth in a turned scan, and no other scan gets that allowance"
    with scenarios {
  (directions, length, counted) = each(
    (turned_cubes, "99.4907", "layers: 1, from 94.9911 to 94.9911 mm"),
    ("(0.49995,0,0) (0,0.49995,0) (0,0,0.5)", "99.49", "layers: 0"),
  )
  with_tool(() => {
    voxels = "~".repeat(190) + " " + "~".repeat(9)
    write_file("scan", nrrd_file(:uint8, [1, 1, 200], "space directions: {directions}", voxels))
    write_file("points", "0 0 0\n0 0 199\n")
    expect run_command("cut scan points -o out -r 0.1 --every 100 --core 0 --layers 94")
      == printed(
        "{length} mm of path, with 1 cross-section",
        "200 by 1 pixels, 0 missing, 0 hatched",
        ["profile: 200 clear, 0 missing, 0 hatched", counted],
      )
  })
}

test "a core that just fits in a turned scan is clear" with scenarios {
  with_tool(() => {
    write_file("scan", scan_of_rows("ddd", 3, 5, "space directions: {turned_cubes}"))
    write_file("points", "1 1 0\n1 1 4\n")
    expect run_command("cut scan points -o out -r 0.5 --every 100 --pixel 0.5 --core 0.5")
      == printed("2 mm of path, with 1 cross-section", "5 by 3 pixels, 0 missing, 0 hatched", [
        "profile: 5 clear, 0 missing, 0 hatched",
      ])
  })
}

const coarse_pixels =
  "coarse pixels: larger than the scan's finest spacing, so close layers can be miscounted"

test "pixels that step over most of the layers are warned of" with scenarios {
  with_tool(() => {
    // There's a dip each 0.9 mm, so 22 in all.
    voxels = "dddd(dddd".repeat(22) + "dd"
    write_file("scan", nrrd_file(:uint8, [1, 1, 200], spacings(0.1, 0.1, 0.1), voxels))
    write_file("points", "0 0 0\n0 0 199\n")
    counting = "cut scan points -r 0.5 --every 100 --core 0 --layers 30"
    expect run_command("{counting} -o fine").stdout.ends_with("layers: 22, from 0.4 to 19.3 mm\n")
    expect run_command("{counting} -o out --pixel 1")
      == printed("19 mm of path, with 1 cross-section", "20 by 1 pixels, 0 missing, 0 hatched", [
        "profile: 20 clear, 0 missing, 0 hatched",
        "layers: 2, from 4 to 13 mm",
        coarse_pixels,
      ])
  })
}

test "coarse pixels come last, and are warned of though nothing is counted" with scenarios {
  with_tool(() => {
    write_file("scan", scan_of_rows("d".repeat(41), 15, 1, spacings(1.0, 2.0, 2.0)))
    write_file("points", "2 2 0\n13 2 0\n23 8 0\n")
    expect run_command("cut scan points -o out --every 100 -r 0.5 --pixel 2")
      == printed("26 mm of path, with 1 cross-section", "14 by 1 pixels, 0 missing, 0 hatched", [
        "sharp turns: 1, the first on line 2",
        coarse_pixels,
      ])
  })
}

test "whichever axis is finest, just the pixels that are larger than it are warned of" (
  digits: u16,
  axis: Axis,
) with scenarios {
  finest = F64.from_decimal(Int(digits) + 1, -3)
  [x, y, z] =
    List.filled_by(3, i => finest * [1.0, 2.0, 3.3][(i + axis) % 3]) else panic("there are 3")
  with_tool(() => {
    write_file("scan", striped_scan(2, 3, spacings(x, y, z)))
    write_file("points", "0 0 0\n0 0 2")
    command = "cut scan points -r 1e-6 --every 999"
    expect not run_command("{command} -o usual").stdout.contains("coarse")
    for times in [0.37, 0.5, 0.99998, 1.0, 1.000009, 1.000011, 1.5, 2.0, 10.0] {
      summary = run_command("{command} -o {times} --pixel {times * finest}").stdout
      expect summary.lines()[3..].join("\n") == if times > 1.00001 { coarse_pixels } else { "" }
    }
  })
}
