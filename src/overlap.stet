// Finds the pixels whose material a bend shows twice.
//
// As the square cross-section moves from one frame to the next, it sweeps out a slab. A pixel's
// material shows twice if it's in a slab besides the two that meet at the pixel's own station, or
// if it's past the center of a bend, where the sweep runs backward. Curvature alone would miss the
// first kind, as where the straight legs of a hairpin reach into each other.
import vectors { Vec3 }
import ./plan { Plan, Reach, Row }
import ./stepping { Span }
import ./track { Frame }

// The slabs that may reach into one station's square. Slab n is between faces n and n + 1.
pub type Suspects { pub readonly station: Size, slabs: List<Int> }

pub fn Suspects.new(plan: Plan, station: Size) -> Suspects {
  own = plan.track.station(station)
  own_index = plan.track.stations[station]
  corners = corners_of(own, half_side(plan))
  furthest = 2.0 * half_diagonal(plan) + 2.0 * plan.pitch

  var slabs = List<Int>(), slab = -1
  while slab < plan.track.frames.size {
    (from, to) = (face(plan, slab), face(plan, slab + 1))
    gap = (from.center - own.center).length() - furthest
    if gap > 0.0 {
      // The path needs at least this many frames to come back within reach.
      slab += (gap / (2.0 * plan.pitch)).to_int_clamped(1, plan.track.frames.size)
      continue
    }

    is_own = slab == own_index or slab + 1 == own_index
    is_clear = corners.all(corner => lead(from, corner) > 0.0 and lead(to, corner) > 0.0)
      or corners.all(corner => lead(from, corner) < 0.0 and lead(to, corner) < 0.0)
    if not (is_own or is_clear) { slabs.push(slab) }
    slab += 1
  }

  Suspects { station, slabs }
}

// Drops the slabs that can't mark any pixel that's within `reach` of the square's middle. Past the
// center of a bend, thousands may cross the square, and few or none of them come near a core.
pub fn Suspects.narrow_to(edit self, plan: Plan, reach: Reach) {
  corners = corners_of(plan.track.station(@station), F64(reach) * plan.pitch)
  @slabs.retain(slab => not is_beside(plan, face(plan, slab), face(plan, slab + 1), corners))
}

// Calls `mark`, at least once, with the index of each of the row's pixels that shows twice.
pub inline fn Suspects.mark_row(self, plan: Plan, row: Row, mark: fn(Int)) {
  @mark_span(plan, row, Span { first: 0, end: plan.row_size() }, mark)
}

// The same, for just the pixels in `span`.
pub inline fn Suspects.mark_span(self, plan: Plan, row: Row, span: Span, mark: fn(Int)) {
  require row.station == @station

  own_index = plan.track.stations[@station]
  whole = RowPart { first: F64(span.first), last: F64(span.end - 1) }
  if plan.track.frames.get(own_index - 1) is some(previous) {
    whole.behind(previous, row).each_pixel(mark)
  }

  if plan.track.frames.get(own_index + 1) is some(next) {
    whole.ahead_of(next, row).each_pixel(mark)
  }

  for slab in @slabs {
    (from, to) = (face(plan, slab), face(plan, slab + 1))
    swept_forward = whole.ahead_of(from, row).behind(to, row)
    swept_backward = whole.behind(from, row).ahead_of(to, row)
    for swept in [swept_forward, swept_backward] {
      swept.each_pixel(index => {
        if is_in_square(plan, from, to, row.start + row.step.scale(F64(index))) { mark(index) }
      })
    }
  }
}

// The slabs' faces are the track's frames, and one more at each end, since the first and last
// sections show what's up to half a pixel beyond them.
fn face(plan: Plan, index: Int) -> Frame {
  require -1 <= index <= plan.track.frames.size

  if plan.track.frames.get(index) is some(frame) { return frame }
  (end, pixels) = if index < 0 { (0, -0.5) } else { (index - 1, 0.5) }
  frame = plan.track.frames[end]
  Frame { ..frame, center: frame.center + frame.forward.scale(pixels * plan.pitch) }
}

// The square goes out to the far edges of its outermost pixels.
fn half_side(plan: Plan) -> F64 { (F64(plan.reach) + 0.5) * plan.pitch }
fn half_diagonal(plan: Plan) -> F64 { half_side(plan) * (2.0).sqrt() }

inline fn corners_of(frame: Frame, half: F64) -> List<Vec3<F64>> {
  (right, down) = (frame.right.scale(half), frame.down.scale(half))
  [right + down, right - down, down - right, -right - down].map(to => frame.center + to)
}

// Whether the points are all off the same one of a slab's six sides. The margin allows for the
// square's move from one face to the other, and for rounding.
fn is_beside(plan: Plan, from: Frame, to: Frame, points: [Vec3<F64>]) -> Bool {
  margin = (to.center - from.center).length() + plan.pitch
  sides = [
    (from.forward, to.forward, margin),
    (from.right, to.right, half_side(plan) + margin),
    (from.down, to.down, half_side(plan) + margin),
  ]

  sides.any(((from_axis, to_axis, limit)) => {
    [1.0, -1.0].any(sign => {
      points.all(point => {
        sign * (point - from.center).dot(from_axis) > limit
          and sign * (point - to.center).dot(to_axis) > limit
      })
    })
  })
}

// How far a point is ahead of a frame's plane.
fn lead(frame: Frame, point: Vec3<F64>) -> F64 { (point - frame.center).dot(frame.forward) }

// Takes a point between two frames' planes, and says whether the square covers it in passing.
fn is_in_square(plan: Plan, from: Frame, to: Frame, point: Vec3<F64>) -> Bool {
  closing = lead(from, point) - lead(to, point)
  share = if closing == 0.0 { 0.0 } else { lead(from, point) / closing }
  offset = point - from.center.mix(to.center, share)
  offset.length() <= half_diagonal(plan)
    and [from.right.mix(to.right, share), from.down.mix(to.down, share)].all(axis => {
      offset.dot(axis).abs() <= half_side(plan) * axis.length()
    })
}

// Part of a row, measured in pixels from its start. It's empty if `first` is above `last`.
data RowPart { first: F64, last: F64 }

fn RowPart.ahead_of(self, frame: Frame, row: Row) -> RowPart {
  @not_below_zero(lead(frame, row.start), row.step.dot(frame.forward))
}

fn RowPart.behind(self, frame: Frame, row: Row) -> RowPart {
  @not_below_zero(-lead(frame, row.start), -row.step.dot(frame.forward))
}

// Keeps the pixels at which `start + index * slope` is zero or more.
fn RowPart.not_below_zero(self, start: F64, slope: F64) -> RowPart {
  if slope > 0.0 {
    return RowPart { ..self, first: max(@first, -start / slope) }
  }

  if slope < 0.0 { return RowPart { ..self, last: min(@last, -start / slope) } }
  if start >= 0.0 { self } else { RowPart { first: 1.0, last: 0.0 } }
}

inline fn RowPart.each_pixel(self, visit: fn(Int)) {
  if not (@first <= @last) { return }
  first = @first.ceil().to_int() else panic("a part is within its row")
  last = @last.floor().to_int() else panic("a part is within its row")
  for index in first..=last { visit(index) }
}
