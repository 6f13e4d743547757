// Finds the breaks in a line from its pitches alone.

import ./contour { cents_per_semitone, farthest_pitch, stays_within, whole }
import ./verdict { longest_break, longest_flick_ticks }

// This is enough to even out a tremor, and short enough to follow a curve.
pub const ticks_beside = 3

const tremor_cents = 25

// The most ticks that a break can take, in a line that has this many.
pub fn longest_break_in(ticks: Int) -> Int {
  proved require 0 <= ticks <= 1 << 48
  claim 1 <= result <= longest_flick_ticks
  claim never panics

  (ticks * longest_break / whole).clamp(1, longest_flick_ticks)
}

// Whether the line gets over a semitone further between two ticks than the slide beside them would
// take it. A flick has to be twice as steep too, and can't begin or end with part of that slide.
pub fn is_break(line: [Int], from: Int, to: Int) -> Bool {
  proved require stays_within(line, 2 * farthest_pitch)
  proved require 0 <= from < to < line.size and to - from <= longest_flick_ticks
  claim never panics

  direction = if line[to] < line[from] { -1 } else { 1 }
  cents = (line[to] - line[from]) * direction
  if cents <= cents_per_semitone { return false }
  pace = pace_beside(line, from, to, direction)
  slid = pace * (to - from)
  if cents <= slid + cents_per_semitone { return false }
  ends = min((line[from + 1] - line[from]) * direction, (line[to] - line[to - 1]) * direction)
  to == from + 1 or (cents > 2 * slid + tremor_cents and ends > pace + tremor_cents)
}

// The most cents per tick that the line goes in a direction, just before `from` or just after `to`.
fn pace_beside(line: [Int], from: Int, to: Int, direction: Int) -> Int {
  proved require stays_within(line, 2 * farthest_pitch) and 0 <= from < to < line.size
  proved require direction == 1 or direction == -1
  claim 0 <= result <= 4 * farthest_pitch
  claim never panics

  var pace = 0
  for ticks in 1..=ticks_beside {
    before = (line[from] - line[max(from - ticks, 0)]) * direction
    after = (line[min(to + ticks, line.size - 1)] - line[to]) * direction
    pace = max(pace, max(before, after) / ticks)
  }

  pace
}
