// Finds where a line turns, levels off or breaks. Anywhere else it only carries on the same way, so
// nothing that was added to a call can end or begin there.

import ./breaks { is_break_corner }
import ./contour { cut_in_order, farthest_pitch, stays_within, wobble_cents }

// A line is level if it stays within a wobble for half a second, or for a fifth of a second where
// it ends that soon. Anything briefer has to be dead level.
pub const level_ticks = 12
pub const briefest_level_ticks = 5

// A line that moves further than this in every tick is too steep to be level.
const level_step = wobble_cents / level_ticks

// Moves the first and last cuts to corners, so that a stretch between two corners is either all
// matched with moves, or all left over.
pub fn with_ends_at_corners(line: [Int], take cuts: List<Int>) -> List<Int> {
  proved require stays_within(line, 2 * farthest_pitch) and cuts.size > 1
  proved require cut_in_order(cuts, cuts.size - 1, line.size - 1)
  claim cut_in_order(result, cuts.size - 1, line.size - 1)
  claim is_corner(line, result[0]) and is_corner(line, result[result.size - 1])
  claim never panics

  last = cuts.size - 1
  cuts[0] = corner_for(line, cuts[0], cuts[1])
  cuts[last] = corner_for(line, cuts[last], cuts[last - 1])
  cuts
}

// The corner for an outer cut, whose piece runs to `inner_cut`. The stretch that it's in goes to
// the move, unless that's under a third of the piece, and so only the end of a real lead-in or
// tail.
fn corner_for(line: [Int], cut: Int, inner_cut: Int) -> Int {
  proved require stays_within(line, 2 * farthest_pitch) and cut != inner_cut
  proved require 0 <= cut < line.size and 0 <= inner_cut < line.size
  claim 0 <= result < line.size and is_corner(line, result)
  claim if cut < inner_cut { result < inner_cut } else { result > inner_cut }
  claim never panics

  var before = cut, after = cut
  while not is_corner(line, before) { before -= 1 }
  while not is_corner(line, after) { after += 1 }
  (outward, inward) = if cut < inner_cut { (before, after) } else { (after, before) }
  if 3 * (inward - cut).abs() < (inner_cut - cut).abs() { inward } else { outward }
}

// The line's two ends are corners too.
pub fn is_corner(line: [Int], tick: Int) -> Bool {
  proved require stays_within(line, 2 * farthest_pitch) and 0 <= tick < line.size
  claim never panics

  if tick == 0 or tick == line.size - 1 { return true }
  (step_in, step_out) = (line[tick] - line[tick - 1], line[tick + 1] - line[tick])

  // Rounding makes a straight line's steps differ by a cent.
  if (step_out - step_in).abs() <= 1 { return false }
  if is_break_corner(line, tick) { return true }
  if min(step_in, step_out) > level_step or max(step_in, step_out) < -level_step { return false }
  behind = heading(line, tick, step: -1) else return false
  ahead = heading(line, tick, step: 1) else return false
  ahead != -behind
}

// Follows the line from a tick, forward or back, until it has gone further than a wobble. This is 1
// if that's upward, -1 if it's downward, 0 if the line is level, and none if it ends too soon to
// tell.
fn heading(line: [Int], tick: Int, step: Int) -> Int? {
  proved require stays_within(line, 2 * farthest_pitch) and 0 <= tick < line.size
  proved require step == 1 or step == -1
  claim if result is some(way) { -1 <= way <= 1 }
  claim never panics

  for ticks in 1..=level_ticks {
    pitch = line.get(tick + step * ticks) else {
      is_dead_level = line[tick + step * (ticks - 1)] == line[tick]
      return if ticks > briefest_level_ticks or is_dead_level { 0 } else { none }
    }

    if pitch > line[tick] + wobble_cents { return 1 }
    if pitch < line[tick] - wobble_cents { return -1 }
  }

  0
}
