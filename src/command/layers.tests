// The layers that --layers counts.
import server/scenarios { read_file, run_command, write_file }
import ../main { with_tool }
import ../read_back { layer_pink, phrases_in, section_green }
import ./inputs { loop_points, nrrd_file, one_dip, scan_of_rows, spacings }
import ./outputs { files_in, layers_header, printed, saved_picture, saved_rows }

test "flat and rough bottoms count once, and the dips at the ends don't count" with scenarios {
  with_tool(() => {
    write_file("scan", scan_of_rows("<dPPPd[dZdFOFd2;", 3, 3))
    write_file("points", "0 1 1\n15 1 1\n")
    expect run_command("cut scan points -o out -r 1 --every 10 --core 0 --layers 10")
      == printed("15 mm of path, with 2 cross-sections", "16 by 3 pixels, 0 missing, 0 hatched", [
        "profile: 16 clear, 0 missing, 0 hatched",
        "layers: 3, from 2 to 10 mm",
      ])
    expect read_file("out/layers.csv")
      == layers_header
        + "1,2,2.00,1.00,1.00,80,\n2,8,8.00,1.00,1.00,90,6\n3,10,10.00,1.00,1.00,70,2\n"

    // Section 1 is at the first column. There's no room for the numbers of the other two layers.
    picture = saved_picture("profile")
    left = phrases_in(picture, section_green)[0].x
    [_, first] = phrases_in(picture, layer_pink) else panic("one layer is numbered")
    expect first.text == "1" and first.x == left + 2
    marked =
      List.filled_by(16, x => x).filter(x => picture.color_at(left + x, first.y + 9) == layer_pink)
    expect marked == [2, 8, 10]
  })
}

test "with no layers, their table is just its header" with scenarios {
  with_tool(() => {
    write_file("scan", scan_of_rows(one_dip, 3, 3))
    write_file("points", "0 1 1\n8 1 1\n")
    depth = each(26, 65535)
    expect run_command("cut scan points -o out -r 2 --every 10 --core 1 --layers {depth}")
      == printed("8 mm of path, with 1 cross-section", "9 by 5 pixels, 18 missing, 0 hatched", [
        "profile: 9 clear, 0 missing, 0 hatched",
        "layers: 0",
      ])
    expect read_file("out/layers.csv") == layers_header
  })
}

test "a core is round, and is rounded down to whole pixels" with scenarios {
  with_tool(() => {
    voxels = concat([
      "dddddddPddd(ddddddddPddd(ddddddddPddd(ddddddddPddd(ddddddddPddd(d",
      "dddddddPddd(ddddddddPddd(dddddPddPddddddddddddPddd(ddddddddPddd(d",
      "dddddddPddd(dddddPddPdddddd4dddddPd5dddddddPddPddddddddddddPddd(d",
      "dddddddPddd(ddddddddPddd(dddddPddPddddddddddddPddd(ddddddddPddd(d",
      "dddddddPddd(ddddddddPddd(ddddddddPddd(ddddddddPddd(ddddddddPddd(d",
    ])
    write_file("scan", nrrd_file(:uint8, [13, 5, 5], spacings(0.5, 0.5, 0.5), voxels))
    write_file("points", "0 2 2\n12 2 2\n")
    expect run_command("cut scan points -o out -r 1 --every 5 --core 0.9 --layers 10")
      == printed("6 mm of path, with 2 cross-sections", "13 by 5 pixels, 0 missing, 0 hatched", [
        "profile: 13 clear, 0 missing, 0 hatched",
        "layers: 3, from 0.5 to 3.5 mm",
      ])
    expect saved_rows("layers").map(row => row[6]) == ["", "1.5", "1.5"]
  })
}

test "a layer's distance is in millimeters, though the header is in centimeters" with scenarios {
  with_tool(() => {
    lengths = spacings(0.1, 0.1, 0.2) + "\nunits: \"cm\" \"cm\" \"cm\""
    write_file("scan", nrrd_file(:uint8, [1, 1, 5], lengths, "d<ddd"))
    write_file("points", "0,0,0\n0, 0, 4  # the tip\n")
    expect run_command("cut scan points -o out -r 0.5 --every 100 --core 0 --layers 40")
      == printed("8 mm of path, with 1 cross-section", "9 by 1 pixels, 0 missing, 0 hatched", [
        "profile: 9 clear, 0 missing, 0 hatched",
        "layers: 1, from 2 to 2 mm",
      ])
  })
}

test "layers are found where two bricks meet, and where two blocks do" with scenarios {
  with_tool(() => {
    write_file("scan", scan_of_rows("{"d".repeat(64)}<{"d".repeat(959)}<{"d".repeat(75)}", 1, 1))
    write_file("points", "0 0 0\n1099 0 0\n")
    expect run_command("cut scan points -o out -r 0.5 --every 5 --core 0 --layers 40")
      == printed(
        "1099 mm of path, with 220 cross-sections",
        "1100 by 1 pixels, 0 missing, 0 hatched",
        ["profile: 1100 clear, 0 missing, 0 hatched", "layers: 2, from 64 to 1024 mm"],
      )

    // The sections take more than one batch, and their numbers run on from one to the next.
    saved = files_in("out")
    for number in 1..=220 { expect saved.has("section-{number.zero_pad(3)}.png") }
    expect saved.keys().count(name => name.starts_with("section-")) == 2 * 220
  })
}

test "a dip beside a missing column doesn't count, and the layers come before the double clicks"
    with scenarios {
  with_tool(() => {
    write_file("scan", scan_of_rows(one_dip, 3, 3))
    write_file("points", "-3 1 1\n-2.8 1 1\n10 1 1\n")
    expect run_command("cut scan points -o out -r 1 --every 10 --core 1 --layers 20")
      == printed("13 mm of path, with 2 cross-sections", "14 by 3 pixels, 15 missing, 0 hatched", [
        "profile: 9 clear, 5 missing, 0 hatched",
        "layers: 1, from 6 to 6 mm",
        "double clicks: 1 skipped, the first on line 2",
      ])
  })
}

test "no gap is given across the place where the core leaves the scan" with scenarios {
  with_tool(() => {
    write_file("scan", scan_of_rows("nnn<<nnnn<<nnnn<<nnnn<<nnnn<<nn", 8, 3))
    write_file("points", "1 2 1\n15 6.4 1\n29 2 1\n")
    expect run_command("cut scan points -o out -r 1 --every 10 --core 1 --layers 20")
      == printed("29 mm of path, with 3 cross-sections", "30 by 3 pixels, 9 missing, 0 hatched", [
        "profile: 21 clear, 9 missing, 0 hatched",
        "layers: 3, from 3 to 28 mm",
      ])
    expect saved_rows("layers").map(row => row[6] == "") == [true, true, false]
  })
}

const banded = "nnnn<<nnnn<<nnnn<<nnnn<<n"

test "no layer is counted where the path crosses itself" with scenarios {
  with_tool(() => {
    write_file("scan", scan_of_rows(banded, 25, 3))
    write_file("points", loop_points)
    expect run_command("cut scan points -o out -r 3 --roll 90 --every 10 --core 1 --layers 20")
      == printed(
        "65 mm of path, with 7 cross-sections",
        "66 by 7 pixels, 12 missing, 120 hatched",
        [
          "hatched cross-sections: 2 of 7",
          "profile: 46 clear, 0 missing, 20 hatched",
          "layers: 5, from 18 to 48 mm",
          "sharp turns: 3, the first on line 2",
        ],
      )
    columns = saved_rows("profile")
    for layer in saved_rows("layers") { expect columns.has(layer[1..6] + ["clear"]) }
  })
}

test "--core and --layers only add files, and --every and --window change neither table"
    with scenarios {
  with_tool(() => {
    write_file("scan", scan_of_rows(banded, 25, 3))
    write_file("points", loop_points)
    for (out, options) in [
      ("plain", ""),
      ("measured", "--core 1"),
      ("counted", "--core 1 --layers 20"),
      ("other", "--core 1 --layers 20 --every 99 --window 70 80"),
    ] {
      expect run_command("cut scan points -o {out} -r 3 --roll 90 {options}").exit_code == 0
    }

    plain = files_in("plain")
    for (out, added) in [
      ("measured", "profile.csv profile.png"),
      ("counted", "layers.csv profile.csv profile.png"),
    ] {
      saved = files_in(out)
      expect plain.all((name, contents) => saved.get(name) == contents)
      expect saved.keys().filter(name => not plain.has(name)).sorted().join(" ") == added
    }

    for name in ["profile.csv", "layers.csv"] {
      expect read_file("other/{name}") == read_file("counted/{name}")
    }
  })
}
