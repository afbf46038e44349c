import vectors { vec3 }
import ./fixtures { is_near }

test "the curve goes through each point, with no jump in direction or curvature" (
  corners: List<[i8; 3]>,
) {
  var points = corners.map(c => vec3(F64(c[0]), F64(c[1]), F64(c[2])))
  points.dedup()
  if points.size < 2 { return }
  pieces = fit(points)
  for i, piece in pieces {
    expect is_near(piece.point_at(0.0), points[i], 1e-6)
    expect is_near(piece.point_at(piece.chord), points[i + 1], 1e-6)
    if pieces.get(i + 1) is some(next) {
      expect is_near(piece.velocity_at(piece.chord), next.velocity, 1e-6)
      expect is_near(piece.square + piece.cube.scale(3.0 * piece.chord), next.square, 1e-6)
    }
  }
}

test "seven points give a half circle to within one percent, even at its ends" {
  points = List.filled_by(7, i => {
    angle = (30.0 * F64(i)).to_radians()
    vec3(angle.cos(), angle.sin(), 0.0)
  })

  for piece in fit(points) {
    expect piece.point_at(piece.chord / 2.0).length().is_near(1.0, 0.01)
  }
}
