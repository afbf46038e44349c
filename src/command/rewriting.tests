// A scan that's rewritten during a run never gives mixed pictures.
import sim
import server/scenarios { CommandResult, read_file_bytes, run_command, write_file }
import ../main { with_tool }
import ./inputs { nrrd_file, small_scan }
import ./outputs { refusal }

// A scan of the same size as the small one, with another spacing, and 257 for every density.
fn other_scan() -> List<u8> {
  file = nrrd_file(:int16, [3, 3, 3], "spacings: 0.5 0.5 1.0", [u8(1); 54], endian: "big")
  expect file.size == small_scan().size
  file
}

// Cuts the small scan into out-N, and rewrites it just before the run's Nth use of a file. Also
// returns whether the run got that far.
fn cut_during_rewrite(n: Int) -> (CommandResult, Bool) {
  write_file("scan", small_scan())
  (result, rewrite) = sim.pause_at_file_operation(
    n,
    1m,
    () => run_command("cut scan points -o out-{n} -r 0.5 --every 1"),
    _ => write_file("scan", other_scan()),
  )

  (result, rewrite is not none)
}

test "a scan that's rewritten after the lengthwise picture is cut gives no pictures"
    with scenarios {
  with_tool(() => {
    expect cut_during_rewrite(20).0.exit_code == 1
    expect read_file_bytes("out-20/lengthwise.nrrd") is none
  })
}

fn pictures_in(folder: Str) -> List<List<u8>?> {
  ["lengthwise", "section-01", "section-02", "section-03"].map(name => {
    read_file_bytes("{folder}/{name}.nrrd")
  })
}

test "whenever the scan is rewritten, any pictures that are saved are all of one scan"
    with scenarios {
  with_tool(() => {
    write_file("other", other_scan())
    for name in ["scan", "other"] {
      expect run_command("cut {name} points -o of-{name} -r 0.5 --every 1").exit_code == 0
    }

    var operation = 1
    loop {
      (result, was_rewritten) = cut_during_rewrite(operation)
      saved = pictures_in("out-{operation}")
      if result.exit_code == 0 {
        is_of_one_scan = saved == pictures_in("of-scan") or saved == pictures_in("of-other")
        expect is_of_one_scan
      } else {
        expect was_rewritten and result == refusal("\"scan\": it has changed since it was read")
        expect saved.all(picture => picture is none)
      }

      if not was_rewritten { break }
      operation += 1
    }

    expect operation > 100
  })
}
