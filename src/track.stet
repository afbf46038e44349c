// Carries a cross-section's frame along the path, and records it at even distances.
import vectors { Vec3, vec3 }
import ./spline

// The lengthwise picture has a column for each station.
pub const max_stations = 1 << 20

// The curve between two points is measured, and the frame is carried, in this many steps.
const steps_per_piece = 1024

// The cosine of three degrees. A path that turns further between stations gets frames in between.
const gentle_turn = 0.9986

// A place on the path, in millimeters, and three unit vectors at right angles. A cross-section
// shows what you'd see if you looked along `forward`.
pub data Frame { center: Vec3<F64>, forward: Vec3<F64>, right: Vec3<F64>, down: Vec3<F64> }

// The frames are in order along the path, and each turns only a little from the one before. The
// stations are the indexes of those that are evenly spaced.
pub data Track { frames: List<Frame>, stations: List<Size> }

pub fn Track.station(self, number: Int) -> Frame { @frames[@stations[number]] }

pub table Problem | message: Str {
  too_few_points  | "the path needs at least two different points"
  turns_back      | "the path turns straight back on itself, so check the order of its points"
  too_long        | "the path is over 1,048,576 pixels long"
}

// Puts a station at the first point, and then one after each `pitch` millimeters of the curve.
// `roll` turns them all about the path, clockwise in degrees.
pub fn trace(points: [Vec3<F64>], pitch: F64, roll: F64) -> Track {
  require pitch > 0.0

  var distinct = copy points
  distinct.dedup()
  if distinct.size < 2 { fail Problem.too_few_points }
  pieces = spline.fit(distinct)
  if not pieces.all(piece => piece.chord.is_finite()) { fail Problem.too_long }

  var carried = first_frame(pieces[0], roll), traveled = 0.0
  var track = Track { frames: [], stations: [] }
  for piece in pieces {
    step = piece.chord / F64(steps_per_piece)
    var within_piece = 0.0
    for i in 0..steps_per_piece {
      t = F64(i) * step
      speed = piece.velocity_at(t + step / 2.0).length()
      stations_before = track.stations.size
      loop {
        ahead = F64(track.stations.size) * pitch - traveled - within_piece
        if not (ahead < speed * step) { break }
        track.add_station(carried.moved_to(piece, t + ahead / speed))
      }

      // In the middle of a step that has no station, an extra frame can't coincide with one.
      if track.stations.size == stations_before and track.has_turned_to(carried) {
        track.frames.push(carried.moved_to(piece, t + step / 2.0))
      }

      within_piece += speed * step
      carried = carried.moved_to(piece, t + step)
    }

    traveled += within_piece
  }

  // If the path is a whole number of pitches long, rounding mustn't lose its last station.
  if F64(track.stations.size) * pitch - traveled < pitch * 1e-6 { track.add_station(carried) }

  // Nothing is shown past the last station.
  track.frames.truncate(1 + (track.stations.last() else panic("the first point is a station")))
  track
}

fn Track.add_station(edit self, frame: Frame) {
  if @stations.size == max_stations { fail Problem.too_long }
  @stations.push(@frames.size)
  @frames.push(frame)
}

fn Track.has_turned_to(self, frame: Frame) -> Bool {
  @frames.last() is some(last) and last.forward.dot(frame.forward) < gentle_turn
}

// Before the roll, down is as near as it can be to the scan's y axis, or else to its z axis if the
// path sets out along y. So a path along the grid gets a frame along the grid.
fn first_frame(piece: spline.Piece, roll: F64) -> Frame {
  forward = piece.velocity.normalize() else fail Problem.turns_back
  toward = if forward.dominant_axis() == 1 { vec3(0.0, 0.0, 1.0) } else { vec3(0.0, 1.0, 0.0) }
  right = toward.cross(forward).normalize() else panic("forward is far from that axis")
  angle = roll.floor_mod(360.0).to_radians()
  rolled = right.scale(angle.cos()) + forward.cross(right).scale(angle.sin())
  Frame { center: piece.start, forward, right: rolled, down: forward.cross(rolled) }
}

// Turns the frame by the smallest rotation that points it along the curve at `t`. That rotation's
// axis is across the path, so it adds no twist.
fn Frame.moved_to(self, piece: spline.Piece, t: F64) -> Frame {
  forward = piece.velocity_at(t).normalize() else fail Problem.turns_back
  cosine = forward.dot(@forward)
  if cosine <= 0.0 { fail Problem.turns_back }
  right = @right - (@forward + forward).scale(@right.dot(forward) / (1.0 + cosine))
  Frame { center: piece.point_at(t), forward, right, down: forward.cross(right) }
}
