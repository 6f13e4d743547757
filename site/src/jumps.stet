// A slide is jumped if it's drawn as level, a break and level again. This finds the stretches of a
// line that only hold and break.

import ./breaks { is_clear_break, longest_break_ticks, longest_flick_ticks }
import ./contour { farthest_pitch, stays_within, tremor_cents, whole, wobble_cents }

// The most ticks that a break can take where it stands in for a slide, which has `sung_time`
// thousandths of the call. If it takes over a third of that, it may only be the slide in a hurry.
pub fn longest_jump_ticks(ticks: Int, sung_time: Int) -> Int {
  proved require 0 <= ticks <= 1 << 48 and 0 <= sung_time <= whole
  claim 1 <= result <= longest_flick_ticks
  claim never panics

  (ticks * sung_time / 3 / whole).clamp(1, longest_break_ticks(ticks))
}

// Whether a line is level between two ticks, but for breaks.
pub spec fn is_stepped(line: [Int], start: Int, end: Int) -> Bool {
  require 0 <= start <= end < line.size

  every tick in start..end { line[tick + 1] == line[tick] or is_lone_break(line, tick) }
}

// Whether a step is over a semitone, with three level ticks on either side or else the line's end.
spec fn is_lone_break(line: [Int], tick: Int) -> Bool {
  require 0 <= tick < line.size - 1

  (line[tick + 1] - line[tick]).abs() > 100 and every ticks in 1..=3 {
    line[max(tick - ticks, 0)] == line[tick]
      and line[min(tick + 1 + ticks, line.size - 1)] == line[tick + 1]
  }
}

// If a stretch only holds and breaks, this is the farthest that its holds drift, all told. They may
// wobble and go two cents a tick, but no more than a third of the stretch's way.
pub fn drift_between_breaks(line: [Int], start: Int, end: Int, longest: Int) -> Int? {
  proved require stays_within(line, 2 * farthest_pitch) and 0 <= start <= end < line.size
  proved require 1 <= longest <= longest_flick_ticks
  claim if result is some(cents) { 0 <= cents <= 2 * farthest_pitch }
  claim if is_stepped(line, start, end) { result is not none }
  claim never panics

  leeway = min(wobble_cents + 2 * (end - start), (line[end] - line[start]).abs() / 3)
  var drift = 0, farthest = 0
  for tick in start..end {
    invariant drift.abs() <= farthest <= leeway

    proof lone_breaks_are_found(line, tick, longest)
    if is_in_break(line, tick, longest) { continue }
    drift += line[tick + 1] - line[tick]
    farthest = max(farthest, drift.abs())
    if farthest > leeway { return none }
  }

  farthest
}

// Whether the step from this tick to the next is part of a break that takes `longest` ticks or
// fewer.
pub fn is_in_break(line: [Int], tick: Int, longest: Int) -> Bool {
  proved require stays_within(line, 2 * farthest_pitch) and 0 <= tick < line.size - 1
  proved require 1 <= longest <= longest_flick_ticks
  claim never panics

  (line[tick + 1] - line[tick]).abs() > tremor_cents
    and any from in max(tick + 1 - longest, 0)..=tick {
      any to in tick + 1..min(from + longest + 1, line.size) { is_clear_break(line, from, to) }
    }
}

proof fn lone_breaks_are_found(line: [Int], tick: Int, longest: Int) {
  require stays_within(line, 2 * farthest_pitch) and 0 <= tick < line.size - 1
  require 1 <= longest <= longest_flick_ticks
  claim if is_lone_break(line, tick) { is_in_break(line, tick, longest) }
}
