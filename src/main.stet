// The command line, and the steps of each command.
import cli
import error
import file_trees
import io
import system
import ./bricks
import ./clicks { Clicks }
import ./input { Refusal, ScanFile }
import ./layers { Depth }
import ./output
import ./phantom
import ./plan { Plan, whole_pixels }
import ./profile { Profile }
import ./scan { Length }
import ./shading { Density, Window }
import ./smoothing
import ./straightened { Straightened }
import ./summary
import ./track

// A run changes files only by making a whole new folder, which replaces nothing.
claim never uses files except [
  files.read,
  file_trees.save_tree_with,
  file_trees.TreeWriter.add_file,
]

claim before file_trees.save_tree_with(_, options, _) {
  not options.replace_target and options.durable and not file_trees.save_tree_with called
}

// However large the scan, a set of bricks has room for 64 at most.
claim before bricks.Bricks.new(_, capacity) { capacity <= 64 }

// Straightens a scanned tusk along a traced path.
type Command =
  | cut(scan: cli.File, points: cli.File, CutOptions)  // cut pictures into a new folder
  | sample(SampleOptions)  // make up a scan of a tusk, and its points, to try it on

type Angle = F64 where it.is_finite(), "has to be a number"
type Distance = F64 where it.is_finite() and it >= 0.0, "has to be a number, 0 or more"
type DensityRange = (Density, Density) where it.0 < it.1, "BLACK has to be below WHITE"

data CutOptions {
  out: cli.File,          // the folder to make
  radius: Length,         // how far the pictures reach on each side of the path
  every: Length?,         // the distance between cross-sections (default: a round one)
  pixel: Length?,         // a pixel's size (default: the scan's finest spacing)
  roll: Angle = 0.0,      // turn the cuts clockwise about the path
  window: DensityRange?,  // the densities to draw as black and as white
  core_radius: F64?,      // measure the mean density within this distance of the path
  smooth: Distance?,      // average that density along the path, this far each way
  layer_depth: Depth?,    // count the dips in that density that are at least this deep
}

data SampleOptions {
  out: cli.File,               // the folder to make
  width: phantom.Width = 400,  // the scan's width
}

Command is cli.Cli
SampleOptions is cli.Cli { out as "-o --out FOLDER", width as "--width VOXELS" }

CutOptions is cli.Cli {
  out as "-o --out FOLDER",
  radius as "-r --radius MM",
  every as "--every MM",
  pixel as "--pixel MM",
  roll as "--roll DEGREES",
  core_radius as "--core MM",
  smooth as "--smooth MM",
  layer_depth as "--layers DEPTH"
}

fn main() -> u8 {
  command = cli.read<Command>("tusk") catch e { return cli.report(e) }
  if command is :cut(_, _, options) and options.mistake() is some(message) {
    return cli.report(cli.invalid("tusk", message))
  }

  run(command) catch e {
    message: Text = match e {
      Refusal(refusal) => refusal.message
      track.Problem(problem) => problem.message
      plan.Problem(problem) => problem.message
      io.Error(reason) => "{reason}"
      error.Error(reason) => "{reason.subject}: {reason}"
    }

    return io.report(1, "tusk: {system.unquoted_line(message)}")
  }

  0
}

fn run(command: Command) {
  match command {
    :cut(scan, points, options) => cut_pictures(scan.path(), points.path(), options)
    :sample(options) => output.save_sample(options.out.path(), options.width)
  }
}

fn cut_pictures(scan_path: Path, points_path: Path, options: CutOptions) {
  var source = ScanFile.open(scan_path)
  pitch = options.pixel else source.scan.finest_spacing()
  source.fit_to(pitch)
  traced = input.read_points(points_path, source.scan)

  tusk = straighten(source, clicks.sift(traced), pitch, options)
  hatched_sections = output.save_cut(options.out.path(), tusk, source)
  for line in summary.lines(tusk, hatched_sections) { Console.print(line) }
}

fn straighten(
  source: ScanFile,
  take clicks: Clicks,
  pitch: F64,
  options: CutOptions,
) -> Straightened {
  path = track.trace(clicks.kept.map(point => point.place), pitch, options.roll)
  plan = Plan.new(path, pitch, options.radius)
  section_stations = plan.section_stations(options.every else plan.usual_interval())
  lengthwise = source.cut_lengthwise(plan)
  window = options.chosen_window() else Window.fitting(lengthwise, source.scan.format)
  profile = options.core_radius.map(radius => measure_core(source, plan, radius, options))
  Straightened { scan: source.scan, clicks, plan, section_stations, window, lengthwise, profile }
}

// Measures the profile, and then smooths it and counts its layers if the options ask for that.
fn measure_core(source: ScanFile, plan: Plan, radius: F64, options: CutOptions) -> Profile {
  var profile = source.measure_profile(plan, whole_pixels(radius, plan.pitch))
  profile.smoothed = options.smooth.map(distance => smoothing.over(profile.columns, distance, plan))
  profile.layers = options.layer_depth.map(depth => layers.find(profile.shown_columns(), depth))
  profile
}

// What's wrong with an option, given the others.
fn CutOptions.mistake(self) -> LogLine? {
  if @core_radius is some(core_radius) and not (0.0 <= core_radius <= @radius) {
    return "--core: has to be from 0 to --radius"
  }

  if @smooth is not none and @core_radius is none { return "--smooth: needs --core" }
  if @layer_depth is not none and @core_radius is none { return "--layers: needs --core" }
  none
}

fn CutOptions.chosen_window(self) -> Window? {
  @window.map(((black, white)) => Window { black, white })
}
