// Where contours go in the picture of the sky, whose y grows downward.

import ./call { Call }
import ./contour { sky_cents, sky_ticks }

pub const sky_width = 1000.0
pub const sky_height = 480.0

pub data Point { x: F64, y: F64 }

pub fn x_of(tick: F64) -> F64 { tick * sky_width / F64(sky_ticks) }

pub fn y_of(pitch: Int) -> F64 { F64(sky_cents - pitch) * sky_height / F64(sky_cents) }

pub fn points_of(pitches: [Int], start: Int = 0) -> List<Point> {
  List.filled_by(pitches.size, tick => Point { x: x_of(F64(start + tick)), y: y_of(pitches[tick]) })
}

// The SVG path through some points.
pub fn path_of(points: [Point]) -> Text {
  if points.is_empty() { return "" }
  "M" + points.map(point => "{point.x.to_fixed(1)} {point.y.to_fixed(1)}").join("L")
}

// The point that a singer has reached after some ticks.
pub fn point_after(points: [Point], ticks: F64) -> Point? {
  tick = ticks.to_int_clamped()
  between(try points.get(tick), try points.get(tick + 1), ticks - F64(tick))
}

fn between(from: Point, to: Point, share: F64) -> Point {
  Point { x: from.x + (to.x - from.x) * share, y: from.y + (to.y - from.y) * share }
}

// A drawing's points once each of its pieces is stretched over its move, and the whole is slid to
// the call's height. It isn't stretched in pitch, so a difference in range still shows.
pub fn aligned_points(call: Call, drawing: [Int], cuts: [Int]) -> List<Point> {
  (pitches, joints) = (call.contour(), call.joints())
  lift = (joints.sum(tick => pitches[tick]) - cuts.sum(tick => drawing[tick])) / cuts.size
  var points: List<Point> = [Point { x: 0.0, y: y_of(drawing[0] + lift) }]
  for index, move in call.moves {
    (start, end) = (cuts[index], cuts[index + 1])
    for tick in start + 1..=end {
      sung_tick = F64(joints[index]) + F64(move.ticks * (tick - start)) / F64(end - start)
      points.push(Point { x: x_of(sung_tick), y: y_of(drawing[tick] + lift) })
    }
  }

  points
}

// A line that's some share of the way from one shape to another.
pub fn morph(from: [Point], to: [Point], share: F64) -> List<Point> {
  List.filled_by(from.size, index => between(from[index], to[index], share))
}
