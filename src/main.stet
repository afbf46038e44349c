// The command line, and the steps of each command.
import cli
import error
import file_trees
import io
import system
import ./bricks
import ./clicks
import ./cut { Cut }
import ./figure { Figure }
import ./input { Refusal, ScanFile }
import ./layers { Depth }
import ./measures
import ./phantom
import ./plan { Plan, View, whole_pixels }
import ./points { Point }
import ./profile { Profile }
import ./scan { Format, Length }
import ./shading { Density, Shades, Window }
import ./smoothing
import ./straightened { Straightened }
import ./summary
import ./tables
import ./track

// A run changes files only by making a whole new folder, which replaces nothing.
claim never uses files except [
  files.read,
  file_trees.save_tree_with,
  file_trees.TreeWriter.add_file,
]

claim before file_trees.save_tree_with(_, options, _) {
  not options.replace_target and options.durable and not file_trees.save_tree_with called
}

// However large the scan, a set of bricks has room for 64 at most.
claim before bricks.Bricks.new(_, capacity) { capacity <= 64 }

// Straightens a scanned tusk along a traced path.
type Command =
  | cut(scan: cli.File, points: cli.File, CutOptions)  // cut pictures into a new folder
  | sample(SampleOptions)  // make up a scan of a tusk, and its points, to try it on

type Angle = F64 where it.is_finite(), "has to be a number"
type Distance = F64 where it.is_finite() and it >= 0.0, "has to be a number, 0 or more"
type DensityRange = (Density, Density) where it.0 < it.1, "BLACK has to be below WHITE"

data CutOptions {
  out: cli.File,          // the folder to make
  radius: Length,         // how far the pictures reach on each side of the path
  every: Length?,         // the distance between cross-sections (default: a round one)
  pixel: Length?,         // a pixel's size (default: the scan's finest spacing)
  roll: Angle = 0.0,      // turn the cuts clockwise about the path
  window: DensityRange?,  // the densities to draw as black and as white
  core: F64?,             // measure the mean density within this distance of the path
  smooth: Distance?,      // average that density along the path, this far each way
  layers: Depth?,         // count the dips in that density that are at least this deep
}

data SampleOptions {
  out: cli.File,               // the folder to make
  width: phantom.Width = 400,  // the scan's width
}

Command is cli.Cli
SampleOptions is cli.Cli { out as "-o --out FOLDER", width as "--width VOXELS" }

CutOptions is cli.Cli {
  out as "-o --out FOLDER",
  radius as "-r --radius MM",
  every as "--every MM",
  pixel as "--pixel MM",
  roll as "--roll DEGREES",
  core as "--core MM",
  smooth as "--smooth MM",
  layers as "--layers DEPTH"
}

fn main() -> u8 {
  command = cli.read<Command>("tusk") catch e { return cli.report(e) }
  if command is :cut(_, _, options) and options.mistake() is some(message) {
    return cli.report(cli.invalid("tusk", message))
  }

  run(command) catch e {
    message: Text = match e {
      Refusal(refusal) => refusal.message
      track.Problem(problem) => problem.message
      plan.Problem(problem) => problem.message
      io.Error(reason) => "{reason}"
      error.Error(reason) => "{reason.subject}: {reason}"
    }

    return io.report(1, "tusk: {system.unquoted_line(message)}")
  }

  0
}

fn run(command: Command) {
  match command {
    :cut(scan, points, options) => cut_pictures(scan.path(), points.path(), options)
    :sample(options) => save_sample(options.out.path(), options.width)
  }
}

fn save_sample(out: Path, width: phantom.Width) {
  save_folder(out, (edit folder) => {
    folder.add_file("tusk.nrrd", fill: add => phantom.write_scan(width, add))
    folder.add_file("core.txt", fill: add => add(phantom.core_points(width)))
  })
}

fn cut_pictures(scan_path: Path, points_path: Path, options: CutOptions) {
  var source = ScanFile.open(scan_path)
  pitch = options.pixel else source.scan.finest_spacing()
  source.fit_to(pitch)
  scan = source.scan
  traced = input.read_points(points_path)
    .map(point => Point { ..point, place: point.place.times(scan.spacing) })
  sifted = clicks.sift(traced)
  path = sifted.kept.map(point => point.place)
  plan = Plan.new(track.trace(path, pitch, options.roll), pitch, options.radius)
  sections = plan.section_stations(options.every else plan.usual_interval())
  whole = source.cut(plan, [:lengthwise])[0]
  profile = options.core.map(radius => measure_core(source, plan, radius, options))

  // All the pictures have the same window, so that they can be compared.
  window = options.chosen_window() else Window.fitting(whole, scan.format)
  shades = Shades.new(window, scan.format)

  var hatched_sections = 0
  save_folder(options.out.path(), (edit folder) => {
    drawn = figure.lengthwise(whole, plan, shades, sections)
    save_picture(edit folder, "lengthwise", drawn, whole, scan.format, pitch)
    if profile is some(measured) {
      folder.add_file("profile.csv", fill: add => add(tables.of_profile(measured, plan, scan)))
      graphed = figure.with_profile(whole, plan, shades, sections, measured, scan.format)
      folder.add_file("profile.png", fill: add => graphed.canvas.write_png(add))
    }

    if profile?.layers is some(found) {
      folder.add_file("layers.csv", fill: add => add(tables.of_layers(found, plan, scan)))
    }

    // The numbers all have the same width, so that the files sort in order.
    digits = max("{sections.size}".size, 2)
    var number = 0
    for stations in sections.chunks(cut.sections_at_once(scan, plan)) {
      views = stations.map(station => View.section(station))
      for i, section in source.cut(plan, views) {
        number += 1
        name = "section-{number.zero_pad(digits)}"
        labeled = figure.section(section, plan, shades, number, stations[i])
        save_picture(edit folder, name, labeled, section, scan.format, pitch)
        if section.samples.any(sample => sample is :repeated(_)) { hatched_sections += 1 }
      }
    }
  })

  tusk = Straightened {
    scan,
    clicks: sifted,
    plan,
    section_stations: sections,
    window,
    lengthwise: whole,
    profile,
  }

  for line in summary.lines(tusk, hatched_sections) { Console.print(line) }
}

// Measures the profile, and then smooths it and counts its layers if the options ask for that.
fn measure_core(source: ScanFile, plan: Plan, radius: F64, options: CutOptions) -> Profile {
  var profile = source.measure_profile(plan, whole_pixels(radius, plan.pitch))
  profile.smoothed = options.smooth.map(distance => smoothing.over(profile.columns, distance, plan))
  profile.layers = options.layers.map(depth => layers.find(profile.shown_columns(), depth))
  profile
}

fn save_picture(
  edit folder: file_trees.TreeWriter,
  name: Str,
  drawn: Figure,
  picture: Cut,
  format: Format,
  pitch: F64,
) {
  folder.add_file("{name}.png", fill: add => drawn.canvas.write_png(add))
  folder.add_file("{name}.nrrd", fill: add => measures.write_densities(picture, format, pitch, add))
  folder.add_file("hatching-{name}.nrrd", fill: add => measures.write_hatching(picture, pitch, add))
}

// What's wrong with an option, given the others.
fn CutOptions.mistake(self) -> LogLine? {
  if @core is some(core) and not (0.0 <= core <= @radius) {
    return "--core: has to be from 0 to --radius"
  }

  if @smooth is not none and @core is none { return "--smooth: needs --core" }
  if @layers is not none and @core is none { return "--layers: needs --core" }
  none
}

fn CutOptions.chosen_window(self) -> Window? {
  @window.map(((black, white)) => Window { black, white })
}

// The folder appears whole or not at all, and never takes the place of one that has files in it.
fn save_folder<E>(path: Path, fill: fn(edit file_trees.TreeWriter) fails E | error.Error) {
  options = system.TreeOptions {
    max_total_bytes: Size.largest(),
    max_entries: Size.largest(),
    mode: 0o666,
    allow_empty_target: true,
  }

  file_trees.save_tree_with(path, options, fill)
}
