// These tests run the real main on a simulated machine. Those of the command line and of bad input
// are here, and the rest are in command/, with a file for each topic.
import server/scenarios { CommandResult, read_file_bytes, run_command, write_file }
import ./command/inputs { scan_of_rows, small_scan }
import ./command/outputs { files_in, refusal, saved_densities }

// The machine starts with the small scan, and two points along its z axis.
pub fn with_tool(scene: fn()) {
  scan = small_scan()
  scenarios.run(
    main,
    autostart: false,
    files: [("scan", scan), ("points", "1 2 0\n1 2 2\n")],
    scene,
  )
}

pub const usual = "cut scan points -o out -r 0.5 --every 1"

test "the sample's points follow its tusk, which comes out straight" with scenarios {
  with_tool(() => {
    expect run_command("sample -o demo --width 50") == CommandResult {}
    expect run_command("cut demo/tusk.nrrd demo/core.txt -o out -r 8 --every 900").exit_code == 0

    // The middle row of three is ivory, from past the pulp cavity until near the tip.
    densities = saved_densities("lengthwise").1.words().map(word => word.to_int())
    columns = densities.size / 3
    expect columns == 73
    expect densities[columns + 18..2 * columns - 3].all(d => d is some(n) and n > 20000)
  })
}

fn expect_wrong_option(options: Str, name: Str) {
  result = run_command("{usual} {options}")
  expect result.exit_code == 2 and result.stdout == ""
  expect result.stderr.lines()[0].contains(name)
}

test "a core or a depth that's out of range, or a depth with no core, is a wrong command line"
    with scenarios {
  with_tool(() => {
    for radius in ["-0.1", "0.51", "NaN", "Infinity", "wide"] {
      expect_wrong_option("--core {radius}", "--core")
    }

    for depth in ["0", "-1", "65536", "1.5", "deep"] {
      expect_wrong_option("--core 0 --layers {depth}", "--layers")
    }

    expect_wrong_option("--layers 10", "--layers")
    expect files_in("out").is_empty()
  })
}

test "a smoothing that's negative, isn't a number or has no core is a wrong command line"
    with scenarios {
  with_tool(() => {
    for distance in ["-1", "-0.001", "NaN", "Infinity", "far"] {
      expect_wrong_option("--core 0 --smooth {distance}", "--smooth")
    }

    for options in ["--smooth 2", "--smooth 0", "--smooth 2 --layers 10"] {
      expect_wrong_option(options, "--smooth")
    }

    expect files_in("out").is_empty()
  })
}

test "bad input is refused, with a reason" with scenarios {
  with_tool(() => {
    size = small_scan().size
    write_file("short", small_scan()[..size - 1])
    write_file("long", small_scan() + [0])
    write_file("one", "1 1 1")
    write_file("far", "1e12 1 1\n1e12 1 2")
    write_file("back", "0 1 1\n2 1 1\n2 1.01 1\n1 1 1")
    write_file("odd", "1 1 1\n2 2")
    for (files, message) in [
      ("points points", "points: this isn't an NRRD file"),
      ("nothing points", "\"nothing\": no such file or folder"),
      ("scan one", "the path needs at least two different points"),
      ("scan back", "the path turns straight back on itself, so check the order of its points"),
      ("scan odd", "line 2 of the points isn't three numbers, x y z"),
      ("scan far", "the cut goes too far outside the scan, or its pixels are too far apart"),
    ] {
      expect run_command("cut {files} -o out -r 1 --every 1") == refusal(message)
    }

    expect run_command("cut short points -o out -r 1 --every 1")
      == refusal("short: it has {size - 1} bytes, but its header calls for {size}")
    expect run_command("cut long points -o out -r 1 --every 1")
      == refusal("long: it has {size + 1} bytes, but its header calls for {size}")
    expect run_command("cut scan points -o out -r 0 --every 1").exit_code == 2
    expect read_file_bytes("out/lengthwise.nrrd") is none
  })
}

test "so is a compressed scan, a spare byte, or points that are out of order" with scenarios {
  with_tool(() => {
    write_file("gzipped", scan_of_rows("ddd", 1, 1).replace("encoding: raw", "encoding: gzip"))
    write_file("long", scan_of_rows("ddd", 1, 1) + ['d'])
    write_file("scan", scan_of_rows("d".repeat(9), 1, 1))
    write_file("points", "0 0 0\n2 0 0\n")
    write_file("back", "0 0 0\n8 0 0\n4 0 0\n")
    for (files, message) in [
      (
        "gzipped points",
        "gzipped: the encoding has to be raw, so save the scan without compression",
      ),
      ("long points", "long: it has 82 bytes, but its header calls for 81"),
      ("scan back", "the path turns straight back on itself, so check the order of its points"),
    ] {
      expect run_command("cut {files} -o out -r 1") == refusal(message)
    }
  })
}

test "a hatching file that's given as the scan is refused" with scenarios {
  with_tool(() => {
    expect run_command(usual).exit_code == 0
    result = run_command("cut out/hatching-section-01.nrrd points -o again -r 1")
    expect result == refusal(
      "out/hatching-section-01.nrrd: expected `dimension: 3` and three sizes from 1 to 1,048,576"
    )
  })
}
