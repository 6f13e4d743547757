// Where contours go in the picture of the sky, whose y grows downward.

import ./attempt { Attempt }
import ./call { most_moves }
import ./contour { are_cuts, farthest_pitch, sky_cents, sky_ticks, stays_within }

pub const sky_width = 1000.0
pub const sky_height = 480.0

pub data Point { x: F64, y: F64 }

pub fn x_of(tick: F64) -> F64 { tick * sky_width / F64(sky_ticks) }

// The pitches at the bottom and the top of the picture.
pub data Scale { bottom: Int, top: Int }

const usual_scale = Scale { bottom: 0, top: sky_cents }

pub fn y_of(pitch: Int, scale: Scale = usual_scale) -> F64 {
  (F64(scale.top) - F64(pitch)) * sky_height / (F64(scale.top) - F64(scale.bottom))
}

pub fn points_of(pitches: [Int], start: Int = 0, scale: Scale = usual_scale) -> List<Point> {
  List.filled_by(pitches.size, tick => Point {
    x: x_of(F64(start + tick)),
    y: y_of(pitches[tick], scale: scale),
  })
}

// The SVG path through some points.
pub fn path_of(points: [Point]) -> Text {
  if points.is_empty() { return "" }
  "M" + points.map(point => "{point.x.to_fixed(1)} {point.y.to_fixed(1)}").join("L")
}

// The point that a singer has reached after some ticks. The tick that's `doubled` has two points.
pub fn point_after(points: [Point], ticks: F64, doubled: Int?) -> Point? {
  tick = ticks.to_int_clamped()
  index = if doubled is some(twice) and tick >= twice { tick + 1 } else { tick }
  between(try points.get(index), try points.get(index + 1), ticks - F64(tick))
}

expect point_after(points_of([0, 100, 100, 300]), 1.5, 1) == Point { x: 20.0, y: 440.0 }

// The points from one tick to another, with both of a `doubled` tick's.
pub fn points_between(points: [Point], from: Int, to: Int, doubled: Int?) -> List<Point> {
  twice = doubled else return points[from..=to]
  points[if from > twice { from + 1 } else { from }..=if to >= twice { to + 1 } else { to }]
}

expect points_between(points_of([0, 0, 0, 0]), 0, 1, 1).map(point => point.x) == [0.0, 8.0, 16.0]
expect points_between(points_of([0, 0, 0, 0]), 1, 2, 0).map(point => point.x) == [16.0, 24.0]

fn between(from: Point, to: Point, share: F64) -> Point {
  Point { x: from.x + (to.x - from.x) * share, y: from.y + (to.y - from.y) * share }
}

// The tick of a drawing at which a move was left out. It has two points, which are pulled apart to
// draw a level line across that move.
pub fn doubled_tick(attempt: Attempt) -> Int? { attempt.review.cuts[try attempt.review.left_out] }

// A drawing's points where they were drawn.
pub fn drawn_points(attempt: Attempt) -> List<Point> {
  claim result.size == point_count(attempt)
  claim never panics

  var points = points_of(attempt.ink.contour(), start: attempt.ink.start())
  if doubled_tick(attempt) is some(tick) { points.insert(tick, points[tick]) }
  points
}

spec fn point_count(attempt: Attempt) -> Int {
  attempt.ink.contour().size + if attempt.review.left_out is none { 0 } else { 1 }
}

// A drawing's points once each of its pieces is stretched over its move, and the whole is slid to
// the call's height. It isn't stretched in pitch, so a difference in range still shows.
pub fn aligned_points(attempt: Attempt) -> List<Point> {
  claim result.size == point_count(attempt)
  claim never panics

  (joints, cuts) = (attempt.wolf.call.joints(), attempt.review.cuts)
  (drawing, scale) = (slid_to_call(attempt), aligned_scale(attempt))
  var points = List.filled_by(drawing.size, tick => Point {
    x: x_of(aligned_tick(tick, cuts, joints)),
    y: y_of(drawing[tick], scale: scale),
  })

  if attempt.review.left_out is some(index) {
    points.insert(cuts[index] + 1, Point { ..points[cuts[index]], x: x_of(F64(joints[index + 1])) })
  }

  points
}

fn slid_to_call(attempt: Attempt) -> List<Int> {
  claim result.size == attempt.ink.contour().size and stays_within(result, 3 * farthest_pitch)
  claim never panics

  (pitches, joints) = (attempt.wolf.call.contour(), attempt.wolf.call.joints())
  (drawing, cuts) = (attempt.ink.contour(), attempt.review.cuts)
  lift = (total_at(pitches, joints) - total_at(drawing, cuts)) / cuts.size
  drawing.map(pitch => pitch + lift)
}

// This leaves room for a line's glow, and for the moves' numbers.
const margin_cents = 100

// The one scale for both aligned lines. It's moved to hold them, and only widened if it has to be.
pub fn aligned_scale(attempt: Attempt) -> Scale {
  spec sung = attempt.wolf.call.contour()
  spec drawn = slid_to_call(attempt)
  claim has_room_for(result, sung) and has_room_for(result, drawn)
  claim if has_room_for(usual_scale, sung) and has_room_for(usual_scale, drawn) {
    result == usual_scale
  }

  claim never panics

  pitches = attempt.wolf.call.contour() + slid_to_call(attempt)
  lowest = (pitches.min() else panic("a call has a pitch")) - margin_cents
  highest = (pitches.max() else panic("a call has a pitch")) + margin_cents
  cents = max(highest - lowest, sky_cents)
  bottom = min(max(0, highest - cents), lowest)
  Scale { bottom, top: bottom + cents }
}

spec fn has_room_for(scale: Scale, pitches: [Int]) -> Bool {
  every pitch in pitches { scale.bottom + 100 <= pitch <= scale.top - 100 }
}

fn total_at(pitches: [Int], cuts: [Int]) -> Int {
  proved require stays_within(pitches, farthest_pitch) and 0 < cuts.size <= most_moves + 1
  proved require are_cuts(cuts, pitches.size - 1)
  claim result.abs() <= farthest_pitch * cuts.size
  claim never panics

  cuts.sum(tick => pitches[tick])
}

// What's left over before the first cut or after the last is squeezed against that end of the call.
fn aligned_tick(tick: Int, cuts: [Int], joints: [Int]) -> F64 {
  proved require 0 <= tick and cuts.size == joints.size and cuts.size > 0
  proved require every index in 0..cuts.size { cuts[index] >= 0 and joints[index] >= 0 }
  claim never panics

  next = cuts.find_where(cut => cut >= tick) else return F64(joints[joints.size - 1])
  if next == 0 { return 0.0 }
  share = F64(tick - cuts[next - 1]) / F64(cuts[next] - cuts[next - 1])
  F64(joints[next - 1]) + share * F64(joints[next] - joints[next - 1])
}

// A line that's some share of the way from one shape to another.
pub fn morph(from: [Point], to: [Point], share: F64) -> List<Point> {
  List.filled_by(from.size, index => between(from[index], to[index], share))
}
