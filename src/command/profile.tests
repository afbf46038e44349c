// The profile that --core measures, in its table and its graph.
import vectors { vec3 }
import server/scenarios { read_file, run_command, write_file }
import ../graph
import ../main { usual, with_tool }
import ../read_back { hatch_orange, ink, phrases_in, section_green }
import ../shading
import ./inputs { letters_scan, loop_points, one_dip, ramp_scan, scan_of_rows }
import ./outputs { printed, saved_densities, saved_nrrd, saved_picture, saved_rows }

test "the profile has a row for each column, in millimeters, voxels and densities" with scenarios {
  with_tool(() => {
    write_file("points", "1 1 -1\n1 1 2")
    expect run_command("{usual} --core 0.5").stdout
      .ends_with("is white\nprofile: 3 clear, 1 missing, 0 hatched\n")
    expect read_file("out/profile.csv") == """
      mm,x,y,z,density,state
      0,1.00,1.00,-1.00,,missing
      0.5,1.00,1.00,0.00,-100,clear
      1,1.00,1.00,1.00,0,clear
      1.5,1.00,1.00,2.00,100,clear

      """
  })
}

test "a place is in voxels that needn't be cubes, and is never -0.00" with scenarios {
  with_tool(() => {
    write_file("ramp", ramp_scan(vec3(1.0, 2.0, 3.0)))
    write_file("points", "-0.001 2.126 1\n-0.001 2.126 1.5")
    expect run_command("cut ramp points -o out -r 1 --core 0").exit_code == 0
    expect read_file("out/profile.csv")
      == "mm,x,y,z,density,state\n0,0.00,2.13,1.00,,missing\n1,0.00,2.13,1.33,,missing\n"
  })
}

test "a core that's wider than the scan is missing all the way" with scenarios {
  with_tool(() => {
    write_file("scan", scan_of_rows(one_dip, 3, 3))
    write_file("points", "0 1 1\n8 1 1\n")
    expect run_command("cut scan points -o out -r 2 --every 10 --core 2")
      == printed("8 mm of path, with 1 cross-section", "9 by 5 pixels, 18 missing, 0 hatched", [
        "profile: 0 clear, 9 missing, 0 hatched",
      ])
  })
}

test "each row of the profile agrees with the files of that column's section" with scenarios {
  with_tool(() => {
    write_file("scan", letters_scan([22, 25, 3]))
    write_file("points", loop_points)
    expect run_command("cut scan points -o out -r 3 --roll 90 --every 1 --core 1.9").exit_code == 0
    rows = saved_rows("profile")
    expect rows.size == 66 and Set.of(rows.map(row => row[5])).size == 3
    for i, row in rows {
      name = "section-{(i + 1).zero_pad(2)}"
      densities = saved_densities(name).1.words().list()
      (_, flags) = saved_nrrd("hatching-{name}")
      core_pixels = [17, 23, 24, 25, 31]
      inside = core_pixels.filter_map(at => densities[at].to_float())
      if inside.size < 5 {
        expect row[4] == "" and row[5] == "missing"
      } else {
        expect row[4] == "{(inside.sum() / 5.0).round()}"
        expect row[5] == if core_pixels.any(at => flags[at] == 1) { "hatched" } else { "clear" }
      }
    }
  })
}

test "the saved graph has the colors of the table's states, and no line where it's missing"
    with scenarios {
  with_tool(() => {
    write_file("scan", letters_scan([22, 25, 3]))
    write_file("points", loop_points)
    expect run_command("cut scan points -o out -r 3 --roll 90 --core 1").exit_code == 0
    picture = saved_picture("profile")

    // Section 1 is at the first column, and the graph runs from its first label to its last.
    left = phrases_in(picture, section_green)[0].x
    labels = phrases_in(picture, ink).filter(p => p.x < left).map(p => (p.text, p.y))
    heading = labels.find_where(label => label.0 == "density") else panic("the scale has a name")
    (top, bottom) = (labels[heading + 1].1, labels[labels.size - 1].1)
    for x, row in saved_rows("profile") {
      colors = List.filled_by(bottom - top + 1, y => picture.color_at(left + x, top + y))
      expect colors.all(color => color == shading.missing_color) == (row[5] == "missing")
      expect colors.has(hatch_orange) == (row[5] == "hatched")
      expect colors.has(graph.line_color) == (row[5] != "missing")
    }
  })
}
