// The folder is saved whole or not at all, and replaces no file.
import server/scenarios {
  check_all_or_nothing, check_concurrent, read_file, read_file_bytes, run_command, write_file,
}
import ../main { usual, with_tool }
import ./inputs { scan_of_rows, small_scan }
import ./outputs { files_in, refusal }

test "an empty folder is used" with scenarios {
  with_tool(() => {
    write_file("out/placeholder", "")
    scenarios.remove_file("out/placeholder")
    expect run_command(usual).exit_code == 0
    expect read_file_bytes("out/section-02.png") is not none
  })
}

test "nothing that's there is replaced" with scenarios {
  with_tool(() => {
    expect run_command(usual).exit_code == 0
    before = read_file_bytes("out/lengthwise.nrrd")
    for out in ["out", "scan"] {
      expect run_command("cut scan points -o {out} -r 1 --every 1")
        == refusal("{out}: it already exists")
    }

    expect read_file_bytes("out/lengthwise.nrrd") == before
    expect read_file_bytes("scan") == small_scan()
  })
}

test "a folder that has other files, such as the scan, is left alone" with scenarios {
  with_tool(() => {
    write_file("specimen/scan", small_scan())
    for command in ["cut specimen/scan points -o specimen -r 1", "sample -o specimen --width 16"] {
      expect run_command(command) == refusal("specimen: it already exists")
    }

    expect read_file_bytes("specimen/scan") == small_scan()
    expect read_file_bytes("specimen/lengthwise.png") is none
    expect read_file_bytes("specimen/tusk.nrrd") is none
  })
}

test "and so is one that has only a note in it" with scenarios {
  with_tool(() => {
    write_file("scan", scan_of_rows("ddd", 1, 1))
    write_file("points", "0 0 0\n2 0 0\n")
    write_file("out/notes.txt", "keep this\n")
    expect run_command("cut scan points -o out -r 1") == refusal("out: it already exists")
    expect files_in("out").size == 1 and read_file("out/notes.txt") == "keep this\n"
  })
}

test "whatever fails, the folder is whole or isn't there" with scenarios {
  with_tool(() => check_all_or_nothing(usual))
}

test "whatever fails, the profile and its layers are saved with the rest or not at all"
    with scenarios {
  with_tool(
    () => check_all_or_nothing("cut scan points -o out -r 0.5 --every 9 --core 0 --layers 1")
  )
}

test "whatever fails, the sample's folder is whole or isn't there" with scenarios {
  with_tool(() => check_all_or_nothing("sample -o demo --width 16"))
}

test "two cuts into one folder don't mix their pictures" with scenarios {
  with_tool(() => check_concurrent(usual, "cut scan points -o out -r 1 --every 9", busy: [
    "in progress",
  ]))
}
