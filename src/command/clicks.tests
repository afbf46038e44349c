// Double clicks, which are skipped, and sharp turns, which are warned of.
import random
import vectors { Vec3, vec3 }
import server/scenarios { CommandResult, run_command, write_file }
import ../main { with_tool }
import ./inputs { letters_scan, ramp_scan, scan_of_rows, spacings }
import ./outputs { files_in, printed }

test "a double click doesn't bend a straight path" with scenarios {
  with_tool(() => {
    write_file("scan", letters_scan([101, 3, 3]))
    write_file("points", "0 1 1\n50 1 1\n50 2 1\n100 1 1\n")
    expect run_command("cut scan points -o out -r 1 --every 50")
      == printed("100 mm of path, with 3 cross-sections", "101 by 3 pixels, 0 missing, 0 hatched", [
        "double clicks: 1 skipped, the first on line 3",
      ])
  })
}

test "double clicks at the ends and in a row are skipped, and every line counts" with scenarios {
  with_tool(() => {
    write_file("scan", letters_scan([101, 3, 3]))
    write_file(
      "points",
      "# tip to base\n0 1 1\n0 1 1\n0 2 1\n\n50 1 1\n49 1 1\n50 1 2\n99 0 1\n100 1 1\n",
    )
    expect run_command("cut scan points -o out -r 1 --every 50")
      == printed("100 mm of path, with 3 cross-sections", "101 by 3 pixels, 0 missing, 0 hatched", [
        "double clicks: 4 skipped, the first on line 4",
      ])

    // Line 3 is skipped before line 2 is.
    write_file("points", "0 1 1\n99 1 1\n99 2 1\n100 1 1\n")
    expect run_command("cut scan points -o end -r 1 --every 50")
      == printed("100 mm of path, with 3 cross-sections", "101 by 3 pixels, 0 missing, 0 hatched", [
        "double clicks: 2 skipped, the first on line 2",
      ])
  })
}

test "a tenth of the usual gap is far enough, and less isn't" with scenarios {
  length = each(40, 41)
  warnings: List<Str> = if length == 40 {
    []
  } else {
    ["double clicks: 1 skipped, the first on line 2"]
  }

  with_tool(() => {
    write_file("scan", letters_scan([42, 3, 3]))
    write_file("points", "0 1 1\n2 1 1\n2 1 1\n{length} 1 1\n")
    expect run_command("cut scan points -o out -r 1 --every 20") == printed(
      "{length} mm of path, with 3 cross-sections",
      "{length + 1} by 3 pixels, 0 missing, 0 hatched",
      warnings,
    )
  })
}

test "double clicks are measured in millimeters, and not in voxels" with scenarios {
  with_tool(() => {
    write_file("scan", letters_scan([11, 3, 3], spacings(10.0, 1.0, 1.0)))
    write_file("points", "0 1 1\n5 1 1\n5 2 1\n10 1 1\n")
    expect run_command("cut scan points -o out -r 1 --every 50")
      == printed("100 mm of path, with 3 cross-sections", "101 by 3 pixels, 0 missing, 0 hatched", [
        "double clicks: 1 skipped, the first on line 3",
      ])
  })
}

test "wherever double clicks fall, the files are those of the path that was meant" (seed: u64)
    with scenarios {
  // The points that are meant are 8 mm apart or more, and each has up to two slips within 0.1 mm.
  var rng = random.new(seed), clicked = List<Text>(), slips = List<Int>()
  spacing = [vec3(4.0, 1.0, 0.5), vec3(4.0, 4.0, 4.0), vec3(5.0, 0.25, 2.0)][rng.below(3)]
  count = 2 + rng.below(4)
  for i in 0..count {
    point = vec3(2.0 * F64(i), 3.0 + 2.0 * rng.float(), 3.0 + 2.0 * rng.float())
    line = "{point.x} {point.y} {point.z}"
    if i < count - 1 { clicked.push(line) }
    for _ in 0..rng.below(3) {
      if rng.below(2) == 0 { clicked.push(["", "# again"][rng.below(2)]) }
      slip = point + Vec3<F64>.zero().map(_ => 0.1 * rng.float() - 0.05).over(spacing)
      clicked.push("{slip.x} {slip.y} {slip.z}")
      slips.push(clicked.size)
    }

    if i == count - 1 { clicked.push(line) }
  }

  // With the slips left blank, each point that's meant is on the same line in both files.
  meant = List.filled_by(clicked.size, i => if slips.has(i + 1) { "" } else { clicked[i] })
  warning =
    slips.first().map(line => "double clicks: {slips.size} skipped, the first on line {line}\n")
  with_tool(() => {
    write_file("ramp", ramp_scan(spacing))
    write_file("meant", meant.join("\n"))
    write_file("clicked", clicked.join("\n"))
    clean = run_command("cut ramp meant -o of-meant -r 1 --pixel 1 --every 20").stdout
    at = clean.find_bytes("sharp turns") else clean.find_bytes("coarse pixels") else clean.size
    expect run_command("cut ramp clicked -o of-clicked -r 1 --pixel 1 --every 20")
      == CommandResult { stdout: clean[..at] + (warning else "") + clean[at..] }
    expect files_in("of-meant").has("section-01.png")
    has_same_files = files_in("of-clicked") == files_in("of-meant")
    expect has_same_files
  })
}

// Cuts a flat scan, which has 100 for every density, with the given lengths, points and options.
fn cut_flat(lengths: Str, points: Str, options: Str) -> CommandResult {
  write_file("scan", scan_of_rows("d".repeat(41), 15, 1, lengths))
  write_file("points", points)
  run_command("cut scan points -o out --every 100 {options}")
}

test "a stray click makes sharp turns, which are reported after the double clicks" with scenarios {
  with_tool(() => {
    points = "# base to tip\n0 4 0\n0 4.5 0\n20 4 0\n20 4 0\n20 8 0\n40 4 0\n"
    expect cut_flat(spacings(1.0, 1.0, 1.0), points, "-r 0.5")
      == printed("51 mm of path, with 1 cross-section", "52 by 1 pixels, 8 missing, 0 hatched", [
        "double clicks: 1 skipped, the first on line 3",
        "sharp turns: 2, the first on line 4",
      ])
  })
}

test "a turn of exactly 45 degrees isn't sharp" with scenarios {
  with_tool(() => {
    expect cut_flat(spacings(0.1, 0.1, 0.1), "2 2 0\n13 2 0\n23 12 0\n", "-r 0.05")
      == printed("2.5 mm of path, with 1 cross-section", "26 by 1 pixels, 0 missing, 0 hatched", [])
  })
}

// The path is laid out in millimeters from the angles, so the test never has to measure one.
test "along any path, just the turns of over 45 degrees are reported" (seed: u64) with scenarios {
  var rng = random.new(seed), lines = List<Text>(), slips = List<Int>(), sharp = List<Int>()
  spacing = [vec3(0.3, 0.3, 0.3), vec3(0.7, 2.1, 5.0), vec3(9.0, 0.4, 1.0)][rng.below(3)]
  var place = vec3(900.0 * rng.float(), 3.0, 70.0), heading = vec3(0.8, 0.36, 0.48)
  count = 2 + rng.below(6)
  for i in 0..count {
    if rng.below(3) == 0 { lines.push(["", "# a note"][rng.below(2)]) }
    voxel = place.over(spacing)
    lines.push("{voxel.x} {voxel.y} {voxel.z}")
    if i == count - 1 { break }

    degrees = [0.0, 44.999, 45.0, 45.001, 110.0 * rng.float()][rng.below(5)]
    if i > 0 and degrees > 45.0 { sharp.push(lines.size) }
    aside = heading.cross(Vec3<F64>.zero().map(_ => rng.float() - 0.5)).normalize_or_zero()
    heading = heading.scale(degrees.to_radians().cos()) + aside.scale(degrees.to_radians().sin())

    // Neither an exact repeat nor a double click is a turn, or hides one.
    if rng.below(3) == 0 { lines.push("{voxel.x} {voxel.y} {voxel.z}") }
    if rng.below(3) == 0 {
      lines.push("{voxel.x} {voxel.y + 0.01} {voxel.z}")
      slips.push(lines.size)
    }

    place = place + heading.scale(3.0 + 3.0 * rng.float())
  }

  warnings = [
    slips.first().map(line => "double clicks: {slips.size} skipped, the first on line {line}"),
    sharp.first().map(line => "sharp turns: {sharp.size}, the first on line {line}"),
  ]
  with_tool(() => {
    result = cut_flat(spacings(spacing.x, spacing.y, spacing.z), lines.join("\n"), "-r 0.01")
    expect result.exit_code == 0
    expect result.stdout.lines()[3..].join("\n") == warnings.filter_map(line => line).join("\n")
  })
}
