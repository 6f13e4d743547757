// Where contours go in the picture of the sky, whose y grows downward.

import ./attempt { Attempt }
import ./call { most_moves }
import ./contour { are_cuts, farthest_pitch, sky_cents, sky_ticks, stays_within }

pub const sky_width = 1000.0
pub const sky_height = 480.0

pub data Point { x: F64, y: F64 }

pub fn x_of(tick: F64) -> F64 { tick * sky_width / F64(sky_ticks) }

pub fn y_of(pitch: Int) -> F64 { F64(sky_cents - pitch) * sky_height / F64(sky_cents) }

pub fn points_of(pitches: [Int], start: Int = 0) -> List<Point> {
  List.filled_by(pitches.size, tick => Point { x: x_of(F64(start + tick)), y: y_of(pitches[tick]) })
}

// The SVG path through some points.
pub fn path_of(points: [Point]) -> Text {
  if points.is_empty() { return "" }
  "M" + points.map(point => "{point.x.to_fixed(1)} {point.y.to_fixed(1)}").join("L")
}

// The point that a singer has reached after some ticks.
pub fn point_after(points: [Point], ticks: F64) -> Point? {
  tick = ticks.to_int_clamped()
  between(try points.get(tick), try points.get(tick + 1), ticks - F64(tick))
}

fn between(from: Point, to: Point, share: F64) -> Point {
  Point { x: from.x + (to.x - from.x) * share, y: from.y + (to.y - from.y) * share }
}

// A drawing's points once each of its pieces is stretched over its move, and the whole is slid to
// the call's height. It isn't stretched in pitch, so a difference in range still shows.
pub fn aligned_points(attempt: Attempt) -> List<Point> {
  claim result.size == attempt.ink.contour().size
  claim never panics

  (pitches, joints) = (attempt.wolf.call.contour(), attempt.wolf.call.joints())
  (drawing, cuts) = (attempt.ink.contour(), attempt.review.cuts)
  lift = (total_at(pitches, joints) - total_at(drawing, cuts)) / cuts.size
  List.filled_by(drawing.size, tick => Point {
    x: x_of(aligned_tick(tick, cuts, joints)),
    y: y_of(drawing[tick] + lift),
  })
}

fn total_at(pitches: [Int], cuts: [Int]) -> Int {
  proved require stays_within(pitches, farthest_pitch) and 0 < cuts.size <= most_moves + 1
  proved require are_cuts(cuts, pitches.size - 1)
  claim result.abs() <= farthest_pitch * cuts.size
  claim never panics

  cuts.sum(tick => pitches[tick])
}

// What's left over before the first cut or after the last is squeezed against that end of the call.
fn aligned_tick(tick: Int, cuts: [Int], joints: [Int]) -> F64 {
  proved require 0 <= tick and cuts.size == joints.size and cuts.size > 0
  proved require every index in 0..cuts.size { cuts[index] >= 0 and joints[index] >= 0 }
  claim never panics

  next = cuts.find_where(cut => cut >= tick) else return F64(joints[joints.size - 1])
  if next == 0 { return 0.0 }
  share = F64(tick - cuts[next - 1]) / F64(cuts[next] - cuts[next - 1])
  F64(joints[next - 1]) + share * F64(joints[next] - joints[next - 1])
}

// A line that's some share of the way from one shape to another.
pub fn morph(from: [Point], to: [Point], share: F64) -> List<Point> {
  List.filled_by(from.size, index => between(from[index], to[index], share))
}
