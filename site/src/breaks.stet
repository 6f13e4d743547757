// Finds the breaks in a line from its pitches alone.

import ./contour { cents_per_semitone, farthest_pitch, stays_within, whole }
import ./corners { wobble_cents }
import ./verdict { longest_break, longest_flick_ticks }

// This is enough to even out a tremor, and short enough to follow a curve.
pub const ticks_beside = 3

const tremor_cents = 25

// The most ticks that a break can take, in a line that has this many.
pub fn longest_break_in(ticks: Int) -> Int {
  proved require 0 <= ticks <= 1 << 48
  claim 1 <= result <= longest_flick_ticks
  claim never panics

  (ticks * longest_break / whole).clamp(1, longest_flick_ticks)
}

// The same where a break stands in for a slide, which has `sung_time` thousandths of the call. If
// it takes over a third of that, it may only be the slide in a hurried hand.
pub fn longest_jump_in(ticks: Int, sung_time: Int) -> Int {
  proved require 0 <= ticks <= 1 << 48 and 0 <= sung_time <= whole
  claim 1 <= result <= longest_flick_ticks
  claim never panics

  (ticks * sung_time / 3 / whole).clamp(1, longest_break_in(ticks))
}

// Whether a line is level between two ticks, but for jumps.
pub spec fn is_stepped(line: [Int], start: Int, end: Int) -> Bool {
  require 0 <= start <= end < line.size

  every tick in start..end { line[tick + 1] == line[tick] or is_lone_jump(line, tick) }
}

// Whether a step is over a semitone, with three level ticks on either side or else the line's end.
spec fn is_lone_jump(line: [Int], tick: Int) -> Bool {
  require 0 <= tick < line.size - 1

  (line[tick + 1] - line[tick]).abs() > 100 and every ticks in 1..=3 {
    line[max(tick - ticks, 0)] == line[tick]
      and line[min(tick + 1 + ticks, line.size - 1)] == line[tick + 1]
  }
}

// If a stretch only holds and breaks, this is the farthest that its holds drift, all told. They may
// wobble and go two cents a tick, but no more than a third of the stretch's way.
pub fn drift_between_breaks(line: [Int], start: Int, end: Int, longest: Int) -> Int? {
  proved require stays_within(line, 2 * farthest_pitch) and 0 <= start <= end < line.size
  proved require 1 <= longest <= longest_flick_ticks
  claim if result is some(cents) { 0 <= cents <= 2 * farthest_pitch }
  claim if is_stepped(line, start, end) { result is not none }
  claim never panics

  leeway = min(wobble_cents + 2 * (end - start), (line[end] - line[start]).abs() / 3)
  var drift = 0, farthest = 0
  for tick in start..end {
    invariant drift.abs() <= farthest <= leeway

    proof lone_jumps_are_breaks(line, tick, longest)
    if is_in_break(line, tick, longest) { continue }
    drift += line[tick + 1] - line[tick]
    farthest = max(farthest, drift.abs())
    if farthest > leeway { return none }
  }

  farthest
}

// Whether the step from this tick to the next is part of a break that takes `longest` ticks or
// fewer.
pub fn is_in_break(line: [Int], tick: Int, longest: Int) -> Bool {
  proved require stays_within(line, 2 * farthest_pitch) and 0 <= tick < line.size - 1
  proved require 1 <= longest <= longest_flick_ticks
  claim never panics

  (line[tick + 1] - line[tick]).abs() > tremor_cents
    and any from in max(tick + 1 - longest, 0)..=tick {
      any to in tick + 1..min(from + longest + 1, line.size) { is_break(line, from, to) }
    }
}

proof fn lone_jumps_are_breaks(line: [Int], tick: Int, longest: Int) {
  require stays_within(line, 2 * farthest_pitch) and 0 <= tick < line.size - 1
  require 1 <= longest <= longest_flick_ticks
  claim if is_lone_jump(line, tick) { is_in_break(line, tick, longest) }
}

// Whether the line gets over a semitone further between two ticks than the slide beside them would
// take it. A flick has to be twice as steep too, and can't begin or end with part of that slide.
pub fn is_break(line: [Int], from: Int, to: Int) -> Bool {
  proved require stays_within(line, 2 * farthest_pitch)
  proved require 0 <= from < to < line.size and to - from <= longest_flick_ticks
  claim never panics

  direction = if line[to] < line[from] { -1 } else { 1 }
  cents = (line[to] - line[from]) * direction
  if cents <= cents_per_semitone { return false }
  pace = pace_beside(line, from, to, direction)
  slid = pace * (to - from)
  if cents <= slid + cents_per_semitone { return false }
  ends = min((line[from + 1] - line[from]) * direction, (line[to] - line[to - 1]) * direction)
  to == from + 1 or (cents > 2 * slid + tremor_cents and ends > pace + tremor_cents)
}

// The most cents per tick that the line goes in a direction, just before `from` or just after `to`.
fn pace_beside(line: [Int], from: Int, to: Int, direction: Int) -> Int {
  proved require stays_within(line, 2 * farthest_pitch) and 0 <= from < to < line.size
  proved require direction == 1 or direction == -1
  claim 0 <= result <= 4 * farthest_pitch
  claim never panics

  var pace = 0
  for ticks in 1..=ticks_beside {
    before = (line[from] - line[max(from - ticks, 0)]) * direction
    after = (line[min(to + ticks, line.size - 1)] - line[to]) * direction
    pace = max(pace, max(before, after) / ticks)
  }

  pace
}
