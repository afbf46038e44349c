// What the saved pictures hold: their densities, their grays and their titles.
import vectors { Vec3, vec3 }
import server/scenarios { CommandResult, read_file_bytes, run_command, write_file }
import ../fixtures { noise_at }
import ../main { usual, with_tool }
import ../read_back { ink, phrases_in, section_green }
import ./inputs { noise_file, nrrd_file, ramp, ramp_scan, scan_of_rows, spacings }
import ./outputs { saved_bytes, saved_densities, saved_picture }

test "a cut along the grid saves the stored densities, and NaN outside" with scenarios {
  with_tool(() => {
    summary = """
      1 mm of path, with 2 cross-sections
      lengthwise: 3 by 3 pixels, 3 missing, 0 hatched
      densities: -100 is black and 110 is white
      """
    expect run_command(usual) == CommandResult { stdout: summary + "\n" }
    (header, lengthwise) = saved_densities("lengthwise")
    expect header
      == "NRRD0004\ntype: float\ndimension: 2\nsizes: 3 3\nspacings: 0.5 0.5\n"
        + "units: \"mm\" \"mm\"\nendian: little\nencoding: raw"
    expect lengthwise == "-100 0 100 -90 10 110 NaN NaN NaN"
    expect saved_densities("section-01").1 == "-101 -100 -99 -91 -90 -89 NaN NaN NaN"
    expect saved_densities("section-02").1 == "99 100 101 109 110 111 NaN NaN NaN"
    expect read_file_bytes("out/section-03.nrrd") is none
  })
}

// Checks a picture of the ramp, given the voxel that each of its pixels should be at.
fn expect_ramp(name: Str, width: Int, height: Int, voxel_at: fn(F64, F64) -> Vec3<F64>) {
  (header, densities) = saved_densities(name)
  expect header.contains("sizes: {width} {height}\nspacings: 0.25 0.25\n")
  for i, word in densities.words().list() {
    voxel = voxel_at(F64(i % width), F64(i / width))
    if [voxel.x, voxel.y, voxel.z].all(part => -1e-9 <= part <= 8.0 + 1e-9) {
      // Rounding the position moves a density by less than 0.1.
      expect word.to_float() is some(density) and (density - ramp(voxel)).abs() < 0.6
    } else {
      expect word == "NaN"
    }
  }
}

test "where voxels aren't cubes, each pixel is at its true place in millimeters" with scenarios {
  // Each axis has a turn at being the finest, which makes the pixels 0.25 mm.
  spacing = each(vec3(0.25, 0.5, 1.5), vec3(1.5, 0.25, 0.5), vec3(0.5, 1.5, 0.25))
  from = vec3(2.0, 1.0, 3.0)
  move = each(vec3(6.0, 0.0, 0.0), vec3(0.0, 6.0, 0.0), vec3(0.0, 0.0, 5.0), vec3(5.0, 1.0, 4.0))
  to = from + move

  length = move.times(spacing).length()
  forward = move.times(spacing).scale(1.0 / length)
  axis = if move.y == 6.0 { vec3(0.0, 0.0, 1.0) } else { vec3(0.0, 1.0, 0.0) }
  down = (axis - forward.scale(axis.dot(forward))).normalize() else panic("it's across the path")
  right = down.cross(forward)
  columns = 1 + ((4.0 * length).to_int() else panic("it's short"))
  with_tool(() => {
    write_file("ramp", ramp_scan(spacing))
    write_file("points", "{from.x} {from.y} {from.z}\n{to.x} {to.y} {to.z}")
    summary = run_command("cut ramp points -o out -r 2 --every 1").stdout
    expect summary.starts_with("{F64(columns - 1) / 4.0} mm of path")
    expect_ramp("lengthwise", columns, 17, (x, y) => {
      from + (forward.scale(x) + down.scale(y - 8.0)).scale(0.25).over(spacing)
    })

    expect_ramp("section-02", 17, 17, (x, y) => {
      from + (forward + (right.scale(x - 8.0) + down.scale(y - 8.0)).scale(0.25)).over(spacing)
    })
  })
}

test "--roll and --pixel" with scenarios {
  with_tool(() => {
    expect run_command("cut scan points -o out -r 0.3 --every 9 --pixel 0.25 --roll 90").exit_code
      == 0
    expect saved_densities("section-01").1 == "-94 -89 NaN -95 -90 NaN -95 -90 NaN"
  })
}

test "the window is fitted to the densities, in the scan's own byte order" with scenarios {
  with_tool(() => {
    write_file(
      "scan",
      nrrd_file(:int16, [3, 1, 1], spacings(1.0, 1.0, 1.0), "ABCDBA", endian: "big"),
    )
    write_file("points", "0 0 0\n2 0 0\n")
    summary = """
      2 mm of path, with 3 cross-sections
      lengthwise: 3 by 1 pixels, 0 missing, 0 hatched
      densities: 16706 is black and 17220 is white
      """
    expect run_command(usual) == CommandResult { stdout: summary + "\n" }
  })
}

test "a density has the same gray in every picture" with scenarios {
  with_tool(() => {
    expect run_command(usual).exit_code == 0

    // These are -91, -90 and -89, and then 99, 100 and 101, where -100 is black and 110 is white.
    for (name, grays) in [("section-01", [11, 12, 13]), ("section-02", [242, 243, 244])] {
      picture = saved_bytes("out/{name}.png")
      expect picture.contains(grays.flat_map(gray => [u8(gray); 3]))
    }
  })
}

test "--window" with scenarios {
  with_tool(() => {
    expect run_command("{usual} --window 0 -1").exit_code == 2
    expect run_command("{usual} --window -110 145").exit_code == 0
    picture = saved_bytes("out/section-01.png")
    expect picture.contains([9, 9, 9, 10, 10, 10, 11, 11, 11])
  })
}

test "the summary gives the window that was chosen" with scenarios {
  with_tool(() => {
    write_file("scan", scan_of_rows("d".repeat(101), 1, 1))
    write_file("points", "0 0 0\n100 0 0\n")
    summary = """
      100 mm of path, with 11 cross-sections
      lengthwise: 101 by 3 pixels, 202 missing, 0 hatched
      densities: 90 is black and 110 is white
      """
    expect run_command("cut scan points -o out -r 1 --window 90 110")
      == CommandResult { stdout: summary + "\n" }
  })
}

test "each section's title and its mark say where it was cut" with scenarios {
  with_tool(() => {
    write_file("ramp", ramp_scan(vec3(1.0, 1.0, 2.0)))
    write_file("points", "4 4 0\n4 4 8")

    // The columns that are nearest to 5.1, 10.2 and 15.3 mm are 20, 41 and 61.
    expect run_command("cut ramp points -o out -r 0.1 --pixel 0.25 --every 5.1").exit_code == 0
    for i, distance in [0.0, 5.0, 10.25, 15.25] {
      name = "section-0{i + 1}"
      title = phrases_in(saved_picture(name), ink)[0].text
      expect title == "section {i + 1} at {distance} mm"
      expect saved_densities(name).1 == "{ramp(vec3(4.0, 4.0, distance / 2.0)).round()}"
    }

    marks = phrases_in(saved_picture("lengthwise"), section_green)
    zero = phrases_in(saved_picture("lengthwise"), ink)
        .first_where(p => p.text == "0" and p.x >= marks[0].x)
      else panic("the ruler has a zero")
    expect marks.map(mark => "{mark.text} at {mark.x - zero.x}").join(", ")
      == "1 at 0, 2 at 20, 3 at 41, 4 at 61"

    // With no --every, they're a round distance apart.
    expect run_command("cut ramp points -o usual -r 1").stdout
      .starts_with("16 mm of path, with 9 cross-sections")
  })
}

test "of many sections, each has its own number and its own voxels" with scenarios {
  with_tool(() => {
    write_file("noise", noise_file([3, 3, 130]))
    write_file("points", "1 1 0\n1 1 129")
    expect run_command("cut noise points -o out -r 1 --every 1").exit_code == 0
    for z in 0..130 {
      stored = List.filled_by(9, i => "{noise_at([3, 3, 130], i % 3, i / 3, z)}")
      expect saved_densities("section-{(z + 1).zero_pad(3)}").1 == stored.join(" ")
    }

    expect phrases_in(saved_picture("section-130"), ink)[0].text == "section 130 at 129 mm"
  })
}
