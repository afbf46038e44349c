// What --smooth does to the profile and its layers.
import server/scenarios { read_file, run_command, write_file }
import ../main { usual, with_tool }
import ../read_back { ink, phrases_in }
import ../scan
import ./inputs { letters_scan, loop_points, scan_of_rows, spacings }
import ./outputs { files_in, layers_header, printed, saved_picture, saved_rows }

// Counts along a scan of 3 by 3 rows, checks the whole summary, and returns its line on layers.
fn count_along(row: Str, options: Str) -> Text {
  write_file("scan", scan_of_rows(row, 3, 3))
  write_file("points", "0 1 1\n{row.size - 1} 1 1\n")
  result = run_command("cut scan points -o out -r 1 --every 10 {options}")
  counted = result.stdout.lines().last() else panic("there's a summary")
  sections = if row.size > 10 { "2 cross-sections" } else { "1 cross-section" }
  expect result
    == printed(
      "{row.size - 1} mm of path, with {sections}",
      "{row.size} by 3 pixels, 0 missing, 0 hatched",
      ["profile: {row.size} clear, 0 missing, 0 hatched", counted],
    )
  counted
}

// On a ground of 100, there's one column of 85, and then three of 70.
const narrow_and_wide = "dddUdddFFFdddd"

test "smoothing hides a narrow dip, unless it's less than a pixel, and can hide them all"
    with scenarios {
  (options, counted) = each(
    ("--core 1 --smooth 1 --layers 10", "layers: 1, from 8 to 8 mm"),
    ("--core 1 --smooth 0.9 --layers 10", "layers: 2, from 3 to 7 mm"),
    ("--core 1 --smooth 0 --layers 10", "layers: 2, from 3 to 7 mm"),
    ("--core 0 --smooth 100000 --layers 1", "layers: 0"),
    ("--core 0 --smooth 1.7e308 --layers 1", "layers: 0"),
  )
  with_tool(() => { expect count_along(narrow_and_wide, options) == counted })
}

test "a dip's depth is measured in the rounded means" with scenarios {
  (depth, counted) = each((25, "layers: 1, from 3 to 3 mm"), (26, "layers: 0"))
  with_tool(() => {
    expect count_along("dYFFFddd", "--core 0 --smooth 1 --layers {depth}") == counted
  })
}

test "the profile gains the smoothed densities, and each layer has its own" with scenarios {
  with_tool(() => {
    _ = count_along("dYFFddd", "--core 0 --smooth 1 --layers 10")
    expect read_file("out/profile.csv") == """
      mm,x,y,z,density,state,smoothed
      0,0.00,1.00,1.00,100,clear,95
      1,1.00,1.00,1.00,89,clear,86
      2,2.00,1.00,1.00,70,clear,76
      3,3.00,1.00,1.00,70,clear,80
      4,4.00,1.00,1.00,100,clear,90
      5,5.00,1.00,1.00,100,clear,100
      6,6.00,1.00,1.00,100,clear,100

      """
    expect read_file("out/layers.csv") == layers_header + "1,2,2.00,1.00,1.00,76,\n"
  })
}

test "the smoothing is in millimeters, and is rounded down to whole pixels" with scenarios {
  with_tool(() => {
    write_file("scan", scan_of_rows("ddddd2d2dddddddd(ddddd", 3, 3, spacings(0.5, 0.5, 0.5)))
    write_file("points", "0 1 1\n21 1 1\n")
    expect run_command("cut scan points -o out -r 0.5 --every 10 --core 0 --smooth 1.2 --layers 12")
      == printed("10.5 mm of path, with 2 cross-sections", "22 by 3 pixels, 0 missing, 0 hatched", [
        "profile: 22 clear, 0 missing, 0 hatched",
        "layers: 2, from 2.5 to 7 mm",
      ])
  })
}

test "below zero a half still goes up, and a missing column has no smoothed density"
    with scenarios {
  with_tool(() => {
    write_file("points", "-1 0 0\n2 0 0")
    expect run_command("{usual} --core 0 --smooth 0.5").exit_code == 0
    expect saved_rows("profile").map(row => row[4..].join(","))
      == [",missing,", "-111,clear,-110", "-110,clear,-110", "-109,clear,-109"]
  })
}

test "material that's only seen in hatched columns makes no layer, however it's smoothed"
    with scenarios {
  with_tool(() => {
    // The scan is even, but for a dark voxel and a bright one where the path crosses itself.
    var scan = scan_of_rows("d".repeat(25), 25, 3)
    crossing = scan.size - 2 * 25 * 25 + 12 * 25 + 5
    (scan[crossing], scan[crossing + 25]) = (0, 255)
    write_file("scan", scan)
    write_file("points", loop_points)
    options = "-r 3 --roll 90 --core 1 --smooth {each(2, 6, 9, 40)} --layers 1"
    expect run_command("cut scan points -o out {options}").stdout
      .ends_with("\nlayers: 0\nsharp turns: 3, the first on line 2\n")
    rows = saved_rows("profile")
    expect rows.any(row => row[5] == "hatched" and row[4] != "100")
    expect rows.all(row => row[5] == "hatched" or (row[4] == "100" and row[6] == "100"))
  })
}

test "smoothing changes no other field or picture, and under a pixel it changes no layer"
    with scenarios {
  with_tool(() => {
    write_file("scan", letters_scan([22, 25, 3]))
    write_file("points", loop_points)
    counting = "cut scan points -r 3 --roll 90 --core 1 --layers 2"
    summary = run_command("{counting} -o plain")
    plain = files_in("plain")
    expect run_command("{counting} -o slight --smooth 0.99") == summary
    expect read_file("slight/layers.csv") == read_file("plain/layers.csv")

    expect run_command("{counting} -o out --smooth 3").exit_code == 0
    saved = files_in("out")
    expect saved.size == plain.size
    expect plain.keys().filter(name => saved.get(name) != plain.get(name)).sorted()
      == ["layers.csv", "profile.csv", "profile.png"]
    rows = (read_file("out/profile.csv") else panic("it was saved")).lines()
    expect read_file("plain/profile.csv") == rows.map(row => "{row.cut_last(',').0}\n").join("")
  })
}

test "the saved graph is of the smoothed densities, and says how far they're smoothed"
    with scenarios {
  with_tool(() => {
    // The measured densities go down to 70, and the smoothed ones to 82.
    _ = count_along(narrow_and_wide, "--core 0 --smooth 2.5 --layers 5")
    written = phrases_in(saved_picture("profile"), ink).map(phrase => phrase.text)
    expect written[0] == "profile of a 0 mm core smoothed 2 mm each way"
    heading = written.find("density") else panic("the scale has a name")
    expect written[heading + 1..heading + 6] == ["100", "95", "90", "85", "80"]
    expect not written.has("75")
  })
}
