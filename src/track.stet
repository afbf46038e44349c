// Carries a cross-section's frame along the path, and records it at even distances.
import vectors { Vec3, vec3 }
import ./spline

// The lengthwise picture has a column for each station.
pub const max_stations = 1 << 20

// The curve between two points is measured, and the frame is carried, in this many steps.
const steps_per_piece = 1024

// A place on the path, in millimeters, and three unit vectors at right angles. A cross-section
// shows what you'd see if you looked along `forward`.
pub data Station { center: Vec3<F64>, forward: Vec3<F64>, right: Vec3<F64>, down: Vec3<F64> }

pub table Problem | message: Str {
  too_few_points  | "the path needs at least two different points"
  turns_back      | "the path turns straight back on itself, so check the order of its points"
  too_long        | "the path is over 1,048,576 pixels long"
}

// Returns a station at the first point, and then one after each `pitch` millimeters of the curve.
// `roll` turns them all about the path, clockwise in degrees.
pub fn trace(points: [Vec3<F64>], pitch: F64, roll: F64) -> List<Station> {
  require pitch > 0.0

  var distinct = copy points
  distinct.dedup()
  if distinct.size < 2 { fail Problem.too_few_points }
  pieces = spline.fit(distinct)
  if not pieces.all(piece => piece.chord.is_finite()) { fail Problem.too_long }

  var carried = first_station(pieces[0], roll), stations = List<Station>(), traveled = 0.0
  for piece in pieces {
    step = piece.chord / F64(steps_per_piece)
    var within_piece = 0.0
    for i in 0..steps_per_piece {
      t = F64(i) * step
      speed = piece.velocity_at(t + step / 2.0).length()
      loop {
        ahead = F64(stations.size) * pitch - traveled - within_piece
        if not (ahead < speed * step) { break }
        if stations.size == max_stations { fail Problem.too_long }
        stations.push(carried.moved_to(piece, t + ahead / speed))
      }

      within_piece += speed * step
      carried = carried.moved_to(piece, t + step)
    }

    traveled += within_piece
  }

  // If the path is a whole number of pitches long, rounding mustn't lose its last station.
  if F64(stations.size) * pitch - traveled < pitch * 1e-6 { stations.push(carried) }
  stations
}

// Before the roll, down is as near as it can be to the scan's y axis, or else to its z axis if the
// path sets out along y. So a path along the grid gets a frame along the grid.
fn first_station(piece: spline.Piece, roll: F64) -> Station {
  forward = piece.velocity.normalize() else fail Problem.turns_back
  toward = if forward.dominant_axis() == 1 { vec3(0.0, 0.0, 1.0) } else { vec3(0.0, 1.0, 0.0) }
  right = toward.cross(forward).normalize() else panic("forward is far from that axis")
  angle = roll.floor_mod(360.0).to_radians()
  rolled = right.scale(angle.cos()) + forward.cross(right).scale(angle.sin())
  Station { center: piece.start, forward, right: rolled, down: forward.cross(rolled) }
}

// Turns the frame by the smallest rotation that points it along the curve at `t`. That rotation's
// axis is across the path, so it adds no twist.
fn Station.moved_to(self, piece: spline.Piece, t: F64) -> Station {
  forward = piece.velocity_at(t).normalize() else fail Problem.turns_back
  cosine = forward.dot(@forward)
  if cosine <= 0.0 { fail Problem.turns_back }
  right = @right - (@forward + forward).scale(@right.dot(forward) / (1.0 + cosine))
  Station { center: piece.point_at(t), forward, right, down: forward.cross(right) }
}
