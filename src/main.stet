// The command line, and all of the program's use of files.
import cli
import error
import file_trees
import io
import system
import vectors { Vec3 }
import ./cut
import ./densities
import ./nrrd
import ./plan { Plan, View }
import ./points
import ./scan { Scan }
import ./track

// Straightens a scanned tusk along a traced path.
type Command =
  | cut(scan: cli.File, points: cli.File, Options)  // cut pictures into a new folder

type Length = F64 where it > 0.0 and it.is_finite(), "has to be above zero"
type Angle = F64 where it.is_finite(), "has to be a number"

data Options {
  out: cli.File,      // the folder to make
  radius: Length,     // how far the pictures reach on each side of the path
  every: Length,      // the distance between cross-sections
  pixel: Length?,     // a pixel's size (default: the scan's finest spacing)
  roll: Angle = 0.0,  // turn the pictures clockwise about the path
}

Command is cli.Cli

Options is cli.Cli {
  out as "-o --out FOLDER",
  radius as "-r --radius MM",
  every as "--every MM",
  pixel as "--pixel MM",
  roll as "--roll DEGREES"
}

// Input that can't be used, with the message for the user.
type Refusal { message: Text }

fn main() -> u8 {
  command = cli.read<Command>("tusk") catch e { return cli.report(e) }
  run(command) catch e {
    message: Text = match e {
      Refusal(refusal) => refusal.message
      track.Problem(problem) => problem.message
      plan.Problem(problem) => problem.message
      io.Error(reason) => "{reason}"
      error.Error(reason) => "{reason.subject}: {reason}"
    }

    return io.report(1, "tusk: {system.unquoted_line(message)}")
  }

  0
}

fn run(command: Command) {
  match command {
    :cut(scan, points, options) => cut_pictures(scan.path(), points.path(), options)
  }
}

fn cut_pictures(scan_path: Path, points_path: Path, options: Options) {
  file = io.open(scan_path)
  scan = read_header(file)
  path = read_points(points_path).map(voxel => voxel.times(scan.spacing))
  pitch = options.pixel else min(scan.spacing.x, min(scan.spacing.y, scan.spacing.z))
  plan = Plan.new(track.trace(path, pitch, options.roll), pitch, options.radius)

  save_folder(options.out.path(), (edit folder) => {
    for (name, view) in list_views(plan.section_stations(options.every)) {
      picture = cut.make(scan, plan, view, (at, edit buffer) => {
        if file.read_at(at, edit buffer) < buffer.size { fail file.error(:changed) }
      })

      folder.add_file("{name}.nrrd", fill: add => densities.write(picture, scan.format, pitch, add))
    }
  })
}

// Names each picture. The sections' numbers all have the same width, so that they sort in order.
fn list_views(sections: [Size]) -> List<(Text, View)> {
  digits = max("{sections.size}".size, 2)
  var views: List<(Text, View)> = [("lengthwise", :lengthwise)]
  for i, station in sections {
    views.push(("section-{(i + 1).zero_pad(digits)}", :section(station)))
  }

  views
}

fn read_header(file: io.File) -> Scan {
  var head = List.filled(min(file.size(), nrrd.max_header_bytes), u8(0))
  head.truncate(file.read_at(0, edit head))
  scan = nrrd.parse_header(head) catch problem {
    fail Refusal { message: "{file.name}: {problem.message}" }
  }

  // Spare bytes are as bad a sign as too few, since a wrong size or type would scramble the scan.
  size = file.size()
  if size != scan.file_size() {
    fail Refusal {
      message: "{file.name}: it has {size} bytes, but its header calls for {scan.file_size()}",
    }
  }

  scan
}

fn read_points(path: Path) -> List<Vec3<F64>> {
  text = io.read_text(path)
  points.parse(text) catch line {
    fail Refusal { message: "line {line.number} of the points isn't three numbers, x y z" }
  }
}

// The folder appears whole or not at all, and never takes the place of one that has files in it.
fn save_folder<E>(path: Path, fill: fn(edit file_trees.TreeWriter) fails E | error.Error) {
  options = system.TreeOptions {
    max_total_bytes: Size.largest(),
    max_entries: Size.largest(),
    mode: 0o666,
    allow_empty_target: true,
  }

  file_trees.save_tree_with(path, options, fill)
}
