// These tests run the real main on a simulated machine. Those of the command line and of bad input
// are here, and the rest are in command/, with a file for each topic.
import sim
import vectors { Vec3, vec3 }
import server/scenarios {
  CommandResult, check_all_or_nothing, check_concurrent, read_file, read_file_bytes, run_command,
  write_file,
}
import ./command/inputs {
  letters_scan, loop_points, nrrd_file, one_dip, ramp_scan, scan_of_rows, small_scan, spacings,
}
import ./command/outputs {
  files_in, printed, refusal, saved_densities, saved_nrrd, saved_picture, saved_rows,
}
import ./graph
import ./reading { hatch_orange, ink, layer_pink, phrases_in, section_green }

// The machine starts with the small scan, and two points along its z axis.
pub fn with_tool(scene: fn()) {
  scan = small_scan()
  scenarios.run(main, autostart: false, files: [("scan", scan), ("core", "1 2 0\n1 2 2\n")], scene)
}

pub const usual = "cut scan core -o out -r 0.5 --every 1"

test "the sample's points follow its tusk, which comes out straight" with scenarios {
  with_tool(() => {
    expect run_command("sample -o demo --width 50") == CommandResult {}
    expect run_command("cut demo/tusk.nrrd demo/core.txt -o out -r 8 --every 900").exit_code == 0

    // The middle row of three is ivory, from past the pulp cavity until near the tip.
    densities = saved_densities("lengthwise").1.words().map(word => word.to_int())
    columns = densities.size / 3
    expect columns == 73
    expect densities[columns + 18..2 * columns - 3].all(d => d is some(n) and n > 20000)
  })
}

test "a hatching file that's given as the scan is refused" with scenarios {
  with_tool(() => {
    expect run_command(usual).exit_code == 0
    result = run_command("cut out/hatching-section-01.nrrd core -o again -r 1")
    expect result == refusal(
      "out/hatching-section-01.nrrd: expected `dimension: 3` and three sizes from 1 to 1,048,576"
    )
  })
}

test "bad input is refused, with a reason" with scenarios {
  with_tool(() => {
    size = small_scan().size
    write_file("short", small_scan()[..size - 1])
    write_file("long", small_scan() + [0])
    write_file("one", "1 1 1")
    write_file("far", "1e12 1 1\n1e12 1 2")
    write_file("back", "0 1 1\n2 1 1\n2 1.01 1\n1 1 1")
    write_file("odd", "1 1 1\n2 2")
    for (files, message) in [
      ("core core", "core: this isn't an NRRD file"),
      ("nothing core", "\"nothing\": no such file or folder"),
      ("scan one", "the path needs at least two different points"),
      ("scan back", "the path turns straight back on itself, so check the order of its points"),
      ("scan odd", "line 2 of the points isn't three numbers, x y z"),
      ("scan far", "the cut goes too far outside the scan, or its pixels are too far apart"),
    ] {
      expect run_command("cut {files} -o out -r 1 --every 1") == refusal(message)
    }

    expect run_command("cut short core -o out -r 1 --every 1")
      == refusal("short: it has {size - 1} bytes, but its header calls for {size}")
    expect run_command("cut long core -o out -r 1 --every 1")
      == refusal("long: it has {size + 1} bytes, but its header calls for {size}")
    expect run_command("cut scan core -o out -r 0 --every 1").exit_code == 2
    expect read_file_bytes("out/lengthwise.nrrd") is none
  })
}

test "a scan that's cut short during a run isn't sampled"
    with Fs, Disk, FileInfo, FileControl = system.FakeDisk.new() {
  io.save("scan", small_scan())
  file = io.open("scan")
  opened = file.stat()
  scan = read_header(file)
  layout = Plan.new(track.trace([Vec3.zero(), scan.spacing], 0.5, 0.0), 0.5, 1.0)
  expect cut_from_file(file, opened, scan, layout, [:lengthwise]) succeeds
  expect profile_from_file(file, opened, scan, layout, 0) succeeds

  io.open_to_write("scan").resize(file.size() - 1)
  expect cut_from_file(file, opened, scan, layout, [:lengthwise]) fails io.Error {
    reason: :changed,
    ..,
  }

  expect profile_from_file(file, opened, scan, layout, 0) fails io.Error { reason: :changed, .. }
}

// A scan of the same size as the small one, with another spacing, and 257 for every density.
fn other_scan() -> List<u8> {
  file = nrrd_file(:int16, [3, 3, 3], "spacings: 0.5 0.5 1.0", [u8(1); 54], endian: "big")
  expect file.size == small_scan().size
  file
}

// Cuts the small scan into out-N, and rewrites it just before the run's Nth use of a file. Also
// returns whether the run got that far.
fn cut_during_rewrite(n: Int) -> (CommandResult, Bool) {
  write_file("scan", small_scan())
  (result, rewrite) = sim.pause_at_file_operation(
    n,
    1m,
    () => run_command("cut scan core -o out-{n} -r 0.5 --every 1"),
    _ => write_file("scan", other_scan()),
  )

  (result, rewrite is not none)
}

test "a scan that's rewritten after the lengthwise picture is cut gives no pictures"
    with scenarios {
  with_tool(() => {
    expect cut_during_rewrite(20).0.exit_code == 1
    expect read_file_bytes("out-20/lengthwise.nrrd") is none
  })
}

fn pictures_in(folder: Str) -> List<List<u8>?> {
  ["lengthwise", "section-01", "section-02", "section-03"].map(name => {
    read_file_bytes("{folder}/{name}.nrrd")
  })
}

test "whenever the scan is rewritten, any pictures that are saved are all of one scan"
    with scenarios {
  with_tool(() => {
    write_file("other", other_scan())
    for name in ["scan", "other"] {
      expect run_command("cut {name} core -o of-{name} -r 0.5 --every 1").exit_code == 0
    }

    var operation = 1
    loop {
      (result, was_rewritten) = cut_during_rewrite(operation)
      saved = pictures_in("out-{operation}")
      if result.exit_code == 0 {
        is_of_one_scan = saved == pictures_in("of-scan") or saved == pictures_in("of-other")
        expect is_of_one_scan
      } else {
        expect was_rewritten and result == refusal("\"scan\": it has changed since it was read")
        expect saved.all(picture => picture is none)
      }

      if not was_rewritten { break }
      operation += 1
    }

    expect operation > 100
  })
}

test "an empty folder is used" with scenarios {
  with_tool(() => {
    write_file("out/placeholder", "")
    scenarios.remove_file("out/placeholder")
    expect run_command(usual).exit_code == 0
    expect read_file_bytes("out/section-02.png") is not none
  })
}

test "nothing that's there is replaced" with scenarios {
  with_tool(() => {
    expect run_command(usual).exit_code == 0
    before = read_file_bytes("out/lengthwise.nrrd")
    for out in ["out", "scan"] {
      expect run_command("cut scan core -o {out} -r 1 --every 1")
        == refusal("{out}: it already exists")
    }

    expect read_file_bytes("out/lengthwise.nrrd") == before
    expect read_file_bytes("scan") == small_scan()
  })
}

test "a folder that has other files, such as the scan, is left alone" with scenarios {
  with_tool(() => {
    write_file("specimen/scan", small_scan())
    for command in ["cut specimen/scan core -o specimen -r 1", "sample -o specimen --width 16"] {
      expect run_command(command) == refusal("specimen: it already exists")
    }

    expect read_file_bytes("specimen/scan") == small_scan()
    expect read_file_bytes("specimen/lengthwise.png") is none
    expect read_file_bytes("specimen/tusk.nrrd") is none
  })
}

test "whatever fails, the folder is whole or isn't there" with scenarios {
  with_tool(() => check_all_or_nothing(usual))
}

test "whatever fails, the sample's folder is whole or isn't there" with scenarios {
  with_tool(() => check_all_or_nothing("sample -o demo --width 16"))
}

test "two cuts into one folder don't mix their pictures" with scenarios {
  with_tool(() => check_concurrent(usual, "cut scan core -o out -r 1 --every 9", busy: [
    "in progress",
  ]))
}

test "the profile has a row for each column, in millimeters, voxels and densities" with scenarios {
  with_tool(() => {
    write_file("core", "1 1 -1\n1 1 2")
    expect run_command("{usual} --core 0.5").stdout
      .ends_with("is white\nprofile: 3 clear, 1 missing, 0 hatched\n")
    expect read_file("out/profile.csv") == """
      mm,x,y,z,density,state
      0,1.00,1.00,-1.00,,missing
      0.5,1.00,1.00,0.00,-100,clear
      1,1.00,1.00,1.00,0,clear
      1.5,1.00,1.00,2.00,100,clear

      """
  })
}

test "a place is in voxels that needn't be cubes, and is never -0.00" with scenarios {
  with_tool(() => {
    write_file("ramp", ramp_scan(vec3(1.0, 2.0, 3.0)))
    write_file("core", "-0.001 2.126 1\n-0.001 2.126 1.5")
    expect run_command("cut ramp core -o out -r 1 --core 0").exit_code == 0
    expect read_file("out/profile.csv")
      == "mm,x,y,z,density,state\n0,0.00,2.13,1.00,,missing\n1,0.00,2.13,1.33,,missing\n"
  })
}

test "a core that's wider than the scan is missing all the way" with scenarios {
  with_tool(() => {
    write_file("scan", scan_of_rows(one_dip, 3, 3))
    write_file("core", "0 1 1\n8 1 1\n")
    expect run_command("cut scan core -o out -r 2 --every 10 --core 2")
      == printed("8 mm of path, with 1 cross-section", "9 by 5 pixels, 18 missing, 0 hatched", [
        "profile: 0 clear, 9 missing, 0 hatched",
      ])
  })
}

test "each row of the profile agrees with the files of that column's section" with scenarios {
  with_tool(() => {
    write_file("scan", letters_scan([22, 25, 3]))
    write_file("core", loop_points)
    expect run_command("cut scan core -o out -r 3 --roll 90 --every 1 --core 1.9").exit_code == 0
    rows = saved_rows("profile")
    expect rows.size == 66 and Set.of(rows.map(row => row[5])).size == 3
    for i, row in rows {
      name = "section-{(i + 1).zero_pad(2)}"
      densities = saved_densities(name).1.words().list()
      (_, flags) = saved_nrrd("hatching-{name}")
      core = [17, 23, 24, 25, 31]
      inside = core.filter_map(at => densities[at].to_float())
      if inside.size < 5 {
        expect row[4] == "" and row[5] == "missing"
      } else {
        expect row[4] == "{(inside.sum() / 5.0).round()}"
        expect row[5] == if core.any(at => flags[at] == 1) { "hatched" } else { "clear" }
      }
    }
  })
}

fn expect_wrong_option(options: Str, name: Str) {
  result = run_command("{usual} {options}")
  expect result.exit_code == 2 and result.stdout == ""
  expect result.stderr.lines()[0].contains(name)
}

test "a core or a depth that's out of range, or a depth with no core, is a wrong command line"
    with scenarios {
  with_tool(() => {
    for core in ["-0.1", "0.51", "NaN", "Infinity", "wide"] {
      expect_wrong_option("--core {core}", "--core")
    }

    for depth in ["0", "-1", "65536", "1.5", "deep"] {
      expect_wrong_option("--core 0 --layers {depth}", "--layers")
    }

    expect_wrong_option("--layers 10", "--layers")
    expect files_in("out").is_empty()
  })
}

test "the saved graph has the colors of the table's states, and no line where it's missing"
    with scenarios {
  with_tool(() => {
    write_file("scan", letters_scan([22, 25, 3]))
    write_file("core", loop_points)
    expect run_command("cut scan core -o out -r 3 --roll 90 --core 1").exit_code == 0
    picture = saved_picture("profile")

    // Section 1 is at the first column, and the graph runs from its first label to its last.
    left = phrases_in(picture, section_green)[0].x
    labels = phrases_in(picture, ink).filter(p => p.x < left).map(p => (p.text, p.y))
    heading = labels.find_where(label => label.0 == "density") else panic("the scale has a name")
    (top, bottom) = (labels[heading + 1].1, labels[labels.size - 1].1)
    for x, row in saved_rows("profile") {
      colors = List.filled_by(bottom - top + 1, y => picture.color_at(left + x, top + y))
      expect colors.all(color => color == shading.missing_color) == (row[5] == "missing")
      expect colors.has(hatch_orange) == (row[5] == "hatched")
      expect colors.has(graph.line_color) == (row[5] != "missing")
    }
  })
}

const layers_header = "layer,mm,x,y,z,density,gap_mm\n"

test "flat and rough bottoms count once, and the dips at the ends don't count" with scenarios {
  with_tool(() => {
    write_file("scan", scan_of_rows("<dPPPd[dZdFOFd2;", 3, 3))
    write_file("core", "0 1 1\n15 1 1\n")
    expect run_command("cut scan core -o out -r 1 --every 10 --core 0 --layers 10")
      == printed("15 mm of path, with 2 cross-sections", "16 by 3 pixels, 0 missing, 0 hatched", [
        "profile: 16 clear, 0 missing, 0 hatched",
        "layers: 3, from 2 to 10 mm",
      ])
    expect read_file("out/layers.csv")
      == layers_header
        + "1,2,2.00,1.00,1.00,80,\n2,8,8.00,1.00,1.00,90,6\n3,10,10.00,1.00,1.00,70,2\n"

    // Section 1 is at the first column. There's no room for the numbers of the other two layers.
    picture = saved_picture("profile")
    left = phrases_in(picture, section_green)[0].x
    [_, first] = phrases_in(picture, layer_pink) else panic("one layer is numbered")
    expect first.text == "1" and first.x == left + 2
    marked =
      List.filled_by(16, x => x).filter(x => picture.color_at(left + x, first.y + 9) == layer_pink)
    expect marked == [2, 8, 10]
  })
}

test "a core is round, and is rounded down to whole pixels" with scenarios {
  with_tool(() => {
    voxels = concat([
      "dddddddPddd(ddddddddPddd(ddddddddPddd(ddddddddPddd(ddddddddPddd(d",
      "dddddddPddd(ddddddddPddd(dddddPddPddddddddddddPddd(ddddddddPddd(d",
      "dddddddPddd(dddddPddPdddddd4dddddPd5dddddddPddPddddddddddddPddd(d",
      "dddddddPddd(ddddddddPddd(dddddPddPddddddddddddPddd(ddddddddPddd(d",
      "dddddddPddd(ddddddddPddd(ddddddddPddd(ddddddddPddd(ddddddddPddd(d",
    ])
    write_file("scan", nrrd_file(:uint8, [13, 5, 5], spacings(0.5, 0.5, 0.5), voxels))
    write_file("core", "0 2 2\n12 2 2\n")
    expect run_command("cut scan core -o out -r 1 --every 5 --core 0.9 --layers 10")
      == printed("6 mm of path, with 2 cross-sections", "13 by 5 pixels, 0 missing, 0 hatched", [
        "profile: 13 clear, 0 missing, 0 hatched",
        "layers: 3, from 0.5 to 3.5 mm",
      ])
    expect saved_rows("layers").map(row => row[6]) == ["", "1.5", "1.5"]
  })
}

test "a dip beside a missing column doesn't count, and double clicks come last" with scenarios {
  with_tool(() => {
    write_file("scan", scan_of_rows(one_dip, 3, 3))
    write_file("core", "-3 1 1\n-2.8 1 1\n10 1 1\n")
    expect run_command("cut scan core -o out -r 1 --every 10 --core 1 --layers 20")
      == printed("13 mm of path, with 2 cross-sections", "14 by 3 pixels, 15 missing, 0 hatched", [
        "profile: 9 clear, 5 missing, 0 hatched",
        "layers: 1, from 6 to 6 mm",
        "double clicks: 1 skipped, the first on line 2",
      ])
  })
}

test "no gap is given across the place where the core leaves the scan" with scenarios {
  with_tool(() => {
    write_file("scan", scan_of_rows("nnn<<nnnn<<nnnn<<nnnn<<nnnn<<nn", 8, 3))
    write_file("core", "1 2 1\n15 6.4 1\n29 2 1\n")
    expect run_command("cut scan core -o out -r 1 --every 10 --core 1 --layers 20")
      == printed("29 mm of path, with 3 cross-sections", "30 by 3 pixels, 9 missing, 0 hatched", [
        "profile: 21 clear, 9 missing, 0 hatched",
        "layers: 3, from 3 to 28 mm",
      ])
    expect saved_rows("layers").map(row => row[6] == "") == [true, true, false]
  })
}

const banded = "nnnn<<nnnn<<nnnn<<nnnn<<n"

test "no layer is counted where the path crosses itself" with scenarios {
  with_tool(() => {
    write_file("scan", scan_of_rows(banded, 25, 3))
    write_file("core", loop_points)
    expect run_command("cut scan core -o out -r 3 --roll 90 --every 10 --core 1 --layers 20")
      == printed(
        "65 mm of path, with 7 cross-sections",
        "66 by 7 pixels, 12 missing, 120 hatched",
        [
          "hatched cross-sections: 2 of 7",
          "profile: 46 clear, 0 missing, 20 hatched",
          "layers: 5, from 18 to 48 mm",
          "sharp turns: 3, the first on line 2",
        ],
      )
    columns = saved_rows("profile")
    for layer in saved_rows("layers") { expect columns.has(layer[1..6] + ["clear"]) }
  })
}

test "with no layers, their table is just its header" with scenarios {
  with_tool(() => {
    write_file("scan", scan_of_rows(one_dip, 3, 3))
    write_file("core", "0 1 1\n8 1 1\n")
    depth = each(26, 65535)
    expect run_command("cut scan core -o out -r 2 --every 10 --core 1 --layers {depth}")
      == printed("8 mm of path, with 1 cross-section", "9 by 5 pixels, 18 missing, 0 hatched", [
        "profile: 9 clear, 0 missing, 0 hatched",
        "layers: 0",
      ])
    expect read_file("out/layers.csv") == layers_header
  })
}

test "the new options change no other file, and --every and --window change neither table"
    with scenarios {
  with_tool(() => {
    write_file("scan", scan_of_rows(banded, 25, 3))
    write_file("core", loop_points)
    for (out, options) in [
      ("plain", ""),
      ("measured", "--core 1"),
      ("counted", "--core 1 --layers 20"),
      ("other", "--core 1 --layers 20 --every 99 --window 70 80"),
    ] {
      expect run_command("cut scan core -o {out} -r 3 --roll 90 {options}").exit_code == 0
    }

    plain = files_in("plain")
    for (out, added) in [
      ("measured", "profile.csv profile.png"),
      ("counted", "layers.csv profile.csv profile.png"),
    ] {
      saved = files_in(out)
      expect plain.all((name, contents) => saved.get(name) == contents)
      expect saved.keys().filter(name => not plain.has(name)).sorted().join(" ") == added
    }

    for name in ["profile.csv", "layers.csv"] {
      expect read_file("other/{name}") == read_file("counted/{name}")
    }
  })
}

test "whatever fails, the profile and its layers are saved with the rest or not at all"
    with scenarios {
  with_tool(() => check_all_or_nothing("cut scan core -o out -r 0.5 --every 9 --core 0 --layers 1"))
}

// Counts along a scan of 3 by 3 rows, checks the whole summary, and returns its line on layers.
fn count_along(row: Str, options: Str) -> Text {
  write_file("scan", scan_of_rows(row, 3, 3))
  write_file("core", "0 1 1\n{row.size - 1} 1 1\n")
  result = run_command("cut scan core -o out -r 1 --every 10 {options}")
  counted = result.stdout.lines().last() else panic("there's a summary")
  sections = if row.size > 10 { "2 cross-sections" } else { "1 cross-section" }
  expect result
    == printed(
      "{row.size - 1} mm of path, with {sections}",
      "{row.size} by 3 pixels, 0 missing, 0 hatched",
      ["profile: {row.size} clear, 0 missing, 0 hatched", counted],
    )
  counted
}

// On a ground of 100, there's one column of 85, and then three of 70.
const narrow_and_wide = "dddUdddFFFdddd"

test "smoothing hides a narrow dip, unless it's less than a pixel, and can hide them all"
    with scenarios {
  (options, counted) = each(
    ("--core 1 --smooth 1 --layers 10", "layers: 1, from 8 to 8 mm"),
    ("--core 1 --smooth 0.9 --layers 10", "layers: 2, from 3 to 7 mm"),
    ("--core 1 --smooth 0 --layers 10", "layers: 2, from 3 to 7 mm"),
    ("--core 0 --smooth 100000 --layers 1", "layers: 0"),
    ("--core 0 --smooth 1.7e308 --layers 1", "layers: 0"),
  )
  with_tool(() => { expect count_along(narrow_and_wide, options) == counted })
}

test "a dip's depth is measured in the rounded means" with scenarios {
  (depth, counted) = each((25, "layers: 1, from 3 to 3 mm"), (26, "layers: 0"))
  with_tool(() => {
    expect count_along("dYFFFddd", "--core 0 --smooth 1 --layers {depth}") == counted
  })
}

test "the profile gains the smoothed densities, and each layer has its own" with scenarios {
  with_tool(() => {
    _ = count_along("dYFFddd", "--core 0 --smooth 1 --layers 10")
    expect read_file("out/profile.csv") == """
      mm,x,y,z,density,state,smoothed
      0,0.00,1.00,1.00,100,clear,95
      1,1.00,1.00,1.00,89,clear,86
      2,2.00,1.00,1.00,70,clear,76
      3,3.00,1.00,1.00,70,clear,80
      4,4.00,1.00,1.00,100,clear,90
      5,5.00,1.00,1.00,100,clear,100
      6,6.00,1.00,1.00,100,clear,100

      """
    expect read_file("out/layers.csv") == layers_header + "1,2,2.00,1.00,1.00,76,\n"
  })
}

test "the smoothing is in millimeters, and is rounded down to whole pixels" with scenarios {
  with_tool(() => {
    write_file("scan", scan_of_rows("ddddd2d2dddddddd(ddddd", 3, 3, spacings(0.5, 0.5, 0.5)))
    write_file("core", "0 1 1\n21 1 1\n")
    expect run_command("cut scan core -o out -r 0.5 --every 10 --core 0 --smooth 1.2 --layers 12")
      == printed("10.5 mm of path, with 2 cross-sections", "22 by 3 pixels, 0 missing, 0 hatched", [
        "profile: 22 clear, 0 missing, 0 hatched",
        "layers: 2, from 2.5 to 7 mm",
      ])
  })
}

test "below zero a half still goes up, and a missing column has no smoothed density"
    with scenarios {
  with_tool(() => {
    write_file("core", "-1 0 0\n2 0 0")
    expect run_command("{usual} --core 0 --smooth 0.5").exit_code == 0
    expect saved_rows("profile").map(row => row[4..].join(","))
      == [",missing,", "-111,clear,-110", "-110,clear,-110", "-109,clear,-109"]
  })
}

test "a smoothing that's negative, isn't a number or has no core is a wrong command line"
    with scenarios {
  with_tool(() => {
    for distance in ["-1", "-0.001", "NaN", "Infinity", "far"] {
      expect_wrong_option("--core 0 --smooth {distance}", "--smooth")
    }

    for options in ["--smooth 2", "--smooth 0", "--smooth 2 --layers 10"] {
      expect_wrong_option(options, "--smooth")
    }

    expect files_in("out").is_empty()
  })
}

test "material that's only seen in hatched columns makes no layer, however it's smoothed"
    with scenarios {
  with_tool(() => {
    // The scan is even, but for a dark voxel and a bright one where the path crosses itself.
    var scan = scan_of_rows("d".repeat(25), 25, 3)
    crossing = scan.size - 2 * 25 * 25 + 12 * 25 + 5
    (scan[crossing], scan[crossing + 25]) = (0, 255)
    write_file("scan", scan)
    write_file("core", loop_points)
    options = "-r 3 --roll 90 --core 1 --smooth {each(2, 6, 9, 40)} --layers 1"
    expect run_command("cut scan core -o out {options}").stdout
      .ends_with("\nlayers: 0\nsharp turns: 3, the first on line 2\n")
    rows = saved_rows("profile")
    expect rows.any(row => row[5] == "hatched" and row[4] != "100")
    expect rows.all(row => row[5] == "hatched" or (row[4] == "100" and row[6] == "100"))
  })
}

test "smoothing changes no other field or picture, and under a pixel it changes no layer"
    with scenarios {
  with_tool(() => {
    write_file("scan", letters_scan([22, 25, 3]))
    write_file("core", loop_points)
    counting = "cut scan core -r 3 --roll 90 --core 1 --layers 2"
    summary = run_command("{counting} -o plain")
    plain = files_in("plain")
    expect run_command("{counting} -o slight --smooth 0.99") == summary
    expect read_file("slight/layers.csv") == read_file("plain/layers.csv")

    expect run_command("{counting} -o out --smooth 3").exit_code == 0
    saved = files_in("out")
    expect saved.size == plain.size
    expect plain.keys().filter(name => saved.get(name) != plain.get(name)).sorted()
      == ["layers.csv", "profile.csv", "profile.png"]
    rows = (read_file("out/profile.csv") else panic("it was saved")).lines()
    expect read_file("plain/profile.csv") == rows.map(row => "{row.cut_last(',').0}\n").join("")
  })
}

test "the saved graph is of the smoothed densities, and says how far they're smoothed"
    with scenarios {
  with_tool(() => {
    // The measured densities go down to 70, and the smoothed ones to 82.
    _ = count_along(narrow_and_wide, "--core 0 --smooth 2.5 --layers 5")
    written = phrases_in(saved_picture("profile"), ink).map(phrase => phrase.text)
    expect written[0] == "profile of a 0 mm core smoothed 2 mm each way"
    heading = written.find("density") else panic("the scale has a name")
    expect written[heading + 1..heading + 6] == ["100", "95", "90", "85", "80"]
    expect not written.has("75")
  })
}
