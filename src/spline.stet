// Fits a smooth curve through a few points.
//
// It's a cubic spline whose parameter is the distance from point to point, so points in a row give
// a straight line. Its curvature has no jumps, which would show as seams in a straightened picture,
// and carries on to each end, as a tusk's does.
import vectors { Vec3 }

// The curve between two points: start + velocity t + square t^2 + cube t^3, for t from 0 to chord.
pub data Piece {
  chord: F64,
  start: Vec3<F64>,
  velocity: Vec3<F64>,
  square: Vec3<F64>,
  cube: Vec3<F64>,
}

pub fn Piece.point_at(self, t: F64) -> Vec3<F64> {
  @start + (@velocity + (@square + @cube.scale(t)).scale(t)).scale(t)
}

pub fn Piece.velocity_at(self, t: F64) -> Vec3<F64> {
  @velocity + (@square.scale(2.0) + @cube.scale(3.0 * t)).scale(t)
}

// Each point has to differ from the one before it.
pub fn fit(points: [Vec3<F64>]) -> List<Piece> {
  require points.size >= 2

  moves = List.filled_by(points.size - 1, i => points[i + 1] - points[i])
  chords = moves.map(move => move.length())
  headings = List.filled_by(moves.size, i => moves[i].map(part => part / chords[i]))
  bends = second_derivatives(chords, headings)
  List.filled_by(moves.size, i => Piece {
    chord: chords[i],
    start: points[i],
    velocity: headings[i] - (bends[i].scale(2.0) + bends[i + 1]).scale(chords[i] / 6.0),
    square: bends[i].scale(0.5),
    cube: (bends[i + 1] - bends[i]).scale(1.0 / (6.0 * chords[i])),
  })
}

// Solves the spline's tridiagonal system. Each end gets the same second derivative as its neighbor.
fn second_derivatives(chords: [F64], headings: [Vec3<F64>]) -> List<Vec3<F64>> {
  last = chords.size

  // After the forward sweep, the answer at i is bends[i] less links[i] times the answer at i + 1.
  var bends = List.filled(last + 1, Vec3<F64>.zero()), links = List.filled(last, -1.0)
  for i in 1..last {
    (before, after) = (chords[i - 1], chords[i])
    pivot = 2.0 * (before + after) - before * links[i - 1]
    turn = (headings[i] - headings[i - 1]).scale(6.0)
    links[i] = after / pivot
    bends[i] = (turn - bends[i - 1].scale(before)).scale(1.0 / pivot)
  }

  if last > 1 {
    bends[last] = bends[last - 1].scale(1.0 / (1.0 + links[last - 1]))
  }

  for i in reverse 0..last { bends[i] = bends[i] - bends[i + 1].scale(links[i]) }
  bends
}
