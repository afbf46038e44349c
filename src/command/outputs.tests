// What the command should print, and ways to read what it saved.
import server/scenarios { CommandResult, read_file_bytes }
import ../canvas { Canvas }
import ../read_back { decode_png }

// The whole summary for a scan of uint8s.
pub fn printed(path: Str, lengthwise: Str, last_lines: [Str]) -> CommandResult {
  CommandResult {
    stdout: "{path}\nlengthwise: {lengthwise}\ndensities: 0 is black and 255 is white\n"
      + last_lines.map(line => "{line}\n").join(""),
  }
}

pub fn refusal(message: Str) -> CommandResult {
  CommandResult { exit_code: 1, stderr: "tusk: {message}\n" }
}

pub const layers_header = "layer,mm,x,y,z,density,gap_mm\n"

// Every file in a folder, by name.
pub fn files_in(folder: Str) -> Map<Text, List<u8>> {
  var files = Map<Text, List<u8>>()
  scenarios.main_host().edit_disk(disk => {
    for path, contents in disk.files {
      if path.strip_prefix("{folder}/") is some(name) { files[name] = contents }
    }
  })

  files
}

pub fn saved_bytes(path: Str) -> List<u8> { read_file_bytes(path) else panic("it was saved") }

// Returns the header and the pixels' bytes. Here and below, `name` is that of a file in out/,
// without its extension.
pub fn saved_nrrd(name: Str) -> (Text, List<u8>) {
  file = saved_bytes("out/{name}.nrrd")
  (header, some(pixels)) = file.cut_bytes("\n\n") else panic("it has a header")
  (header.utf8_lossy(), pixels)
}

// Returns the header, and the densities as text.
pub fn saved_densities(name: Str) -> (Text, Text) {
  (header, floats) = saved_nrrd(name)
  (header, floats.load_le32s(bits => "{F32.from_bits(bits)}").join(" "))
}

pub fn saved_picture(name: Str) -> Canvas { decode_png(saved_bytes("out/{name}.png")) }

// The fields of each row of a table, after its header.
pub fn saved_rows(name: Str) -> List<List<Text>> {
  text = saved_bytes("out/{name}.csv").utf8_lossy()
  text.lines()[1..].map(line => line.split(',').map(field => "{field}"))
}
