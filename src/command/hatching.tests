// Hatching, in the pictures, the hatching files and the summary.
import server/scenarios { run_command, write_file }
import ../canvas { Color }
import ../main { with_tool }
import ../read_back { hatch_orange, ink, paper, section_green }
import ../shading
import ./inputs { letters_scan }
import ./outputs { files_in, printed, saved_bytes, saved_densities, saved_nrrd, saved_picture }

test "a tight bend is hatched in the saved pictures" with scenarios {
  with_tool(() => {
    write_file("bend", "0 0 1\n1.7 1 1\n0 2 1")
    for (radius, is_hatched) in [("0.1", false), ("0.5", true)] {
      summary = run_command("cut scan bend -o r{radius} -r {radius} --pixel 0.02").stdout
      picture = saved_bytes("r{radius}/lengthwise.png")

      // The key has 30 pixels of hatching.
      hatched =
        List.filled_by(picture.size, at => picture[at..].starts_with(hatch_orange)).count(b => b)
      expect (hatched > 40) == is_hatched
      expect summary.contains(" 0 hatched") == not is_hatched
    }
  })
}

const bend = "2 2 1\n12 4 1\n18 12 1\n18 12.5 1\n12 20 1\n2 22 1\n"

// Checks a picture's three files in out/ against each other, and returns how many pixels are
// hatched.
fn hatched_pixels(name: Str) -> Int {
  (header, densities) = saved_densities(name)
  (own_header, flags) = saved_nrrd("hatching-{name}")
  expect own_header == header.replace("type: float", "type: uint8")
  expect flags.size == densities.words().count()

  // Without the margins' colors, which none of the letters has, the cut's pixels come first.
  picture = saved_picture(name)
  margins: [Color; 3] = [paper, ink, section_green]
  colors = List
    .filled_by(picture.width * picture.height, i => {
      picture.color_at(i % picture.width, i / picture.width)
    })
    .filter(color => not margins.has(color))

  for i, density in densities.words().list() {
    is_gray = colors[i][0] == colors[i][2]
    expect (colors[i] == shading.missing_color) == (density == "NaN")
    expect flags[i] == if is_gray or density == "NaN" { 0 } else { 1 }
  }

  flags.count(flag => flag == 1)
}

test "each picture's hatching file agrees with its .png, and with the summary" with scenarios {
  // These hatch nothing, some of the sections, and the lengthwise picture too.
  (options, is_lengthwise_hatched, hatched_sections) =
    each(("-r 2", false, 0), ("-r 8 --roll 90", false, 3), ("-r 8", true, 3))

  with_tool(() => {
    write_file("scan", letters_scan([25, 25, 3]))
    write_file("points", bend)
    summary =
      run_command("cut scan points -o out --every 5 {options}").stdout.lines().map(line => "{line}")
    expect files_in("out").size == 3 * 10
    lengthwise = hatched_pixels("lengthwise")
    expect (lengthwise > 0) == is_lengthwise_hatched
    expect summary[1].ends_with(" missing, {lengthwise} hatched")
    sections = List.filled_by(9, i => hatched_pixels("section-0{i + 1}"))
    expect sections.count(pixels => pixels > 0) == hatched_sections
    counted: List<Text> = if hatched_sections > 0 {
      ["hatched cross-sections: {hatched_sections} of 9"]
    } else {
      []
    }

    expect summary[3..]
      == counted
        + ["double clicks: 1 skipped, the first on line 4", "sharp turns: 1, the first on line 3"]
  })
}

test "the summary warns of hatched sections, though the lengthwise picture has no hatching"
    with scenarios {
  with_tool(() => {
    write_file("scan", letters_scan([25, 25, 3]))
    write_file("points", bend)
    expect run_command("cut scan points -o out -r 8 --every 5 --roll 90")
      == printed(
        "41 mm of path, with 9 cross-sections",
        "42 by 17 pixels, 588 missing, 0 hatched",
        [
          "hatched cross-sections: 3 of 9",
          "double clicks: 1 skipped, the first on line 4",
          "sharp turns: 1, the first on line 3",
        ],
      )
  })
}
