// Reads the scan's file and the file of points.
import io
import ./cut { Cut }
import ./nrrd
import ./plan { Plan, Reach }
import ./points { Point }
import ./profile { Profile }
import ./scan { Scan }

// Input that can't be used, with the message for the user.
pub data Refusal { message: Text }

// `opened` is from before the header was read, so that a run's files are all of one scan.
pub type ScanFile { pub readonly scan: Scan, file: io.File, opened: io.Stat }

pub fn ScanFile.open(path: Path) -> ScanFile {
  file = io.open(path)
  opened = file.stat()
  ScanFile { scan: read_header(file), file, opened }
}

pub fn ScanFile.fit_to(edit self, pitch: F64) { @scan = @scan.fitted_to(pitch) }

pub fn ScanFile.cut_lengthwise(self, plan: Plan) -> Cut {
  @unless_changed(cut.lengthwise(@scan, plan, (at, edit buffer) => @read(at, edit buffer)))
}

pub fn ScanFile.cut_sections(self, plan: Plan, stations: [Size]) -> List<Cut> {
  @unless_changed(cut.sections(@scan, plan, stations, (at, edit buffer) => @read(at, edit buffer)))
}

pub fn ScanFile.measure_profile(self, plan: Plan, reach: Reach) -> Profile {
  @unless_changed(profile.measure(@scan, plan, reach, (at, edit buffer) => @read(at, edit buffer)))
}

// Returns what has just been sampled, if the file is still as it was when it was opened.
fn ScanFile.unless_changed<T>(self, take sampled: T) -> T {
  now = @file.stat()
  if now.size != @opened.size or now.modified != @opened.modified { fail @file.error(:changed) }
  sampled
}

fn ScanFile.read(self, at: Int, edit buffer: [u8]) {
  // A buffer is never left with some of an earlier read's bytes, even if the file is cut short.
  claim never uses files except [files.read]
  claim every contents: List<u8> {
    if succeeds and io.holds(@file.name, contents) and buffer.size > 0 {
      appears_at(contents, buffer, at)
    }
  }

  if @file.read_at(at, edit buffer) < buffer.size { fail @file.error(:changed) }
}

fn read_header(file: io.File) -> Scan {
  var head = List.filled(min(file.size(), nrrd.max_header_bytes), u8(0))
  head.truncate(file.read_at(0, edit head))
  scan = nrrd.parse_header(head) catch problem {
    fail Refusal { message: "{file.name}: {problem.message}" }
  }

  // Spare bytes are as bad a sign as too few, since a wrong size or type would scramble the scan.
  size = file.size()
  if size != scan.file_size() {
    fail Refusal {
      message: "{file.name}: it has {size} bytes, but its header calls for {scan.file_size()}",
    }
  }

  scan
}

// The file has them in voxels, and this returns them in millimeters.
pub fn read_points(path: Path, scan: Scan) -> List<Point> {
  text = io.read_text(path, max_bytes: points.max_bytes) catch io.Error { reason: :too_large, .. } {
    fail Refusal { message: "{path}: it's too large to be a list of points" }
  }

  in_voxels = points.parse(text) catch line {
    fail Refusal { message: "line {line.number} of the points isn't three numbers, x y z" }
  }

  in_voxels.map(point => Point { ..point, place: point.place.times(scan.spacing) })
}
