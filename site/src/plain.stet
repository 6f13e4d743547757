// Reads a line that plainly has just the call's moves, in order, from corner to corner.
//
// The alignment goes by sizes and curves, and can find a closer fit with the wrong stretches. This
// goes only by which way the line is heading, and gives up on a line that leaves any doubt. A slide
// may have been drawn as level, a break and level again, since that goes the same way.

import ./breaks {
  is_broken_slide, is_clear_break, longest_break_ticks, longest_flick_ticks, pace_of,
}
import ./call { Call, Kind }
import ./contour {
  cents_per_semitone, cut_in_order, farthest_pitch, span, stays_within, whole, wobble_cents,
}
import ./corners { briefest_level_ticks, level_ticks }
import ./jumps { drift_between_breaks, is_in_break, longest_jump_ticks }

// A move that's any smaller may be a shaky hand's attempt at a level line.
const least_move = 150

// A corner can be put anywhere within a semitone, and these costs choose the tick. Each is for a
// thousandth of the line's time. A hold gets all that's level, and a break is as brief as it can
// be. Where that leaves a choice, a move ends when the call's does.
const cost_of_sliding = 4
const cost_of_breaking = 16
const cost_of_lateness = 3

// Each of these is for a cent.
const cost_of_drifting = 6
const cost_of_bending = 24
const cost_of_turning_back = 48

// No move adds as much as this to a route.
const dearest_step = 1000 * farthest_pitch

// The cheapest way found to cut the line up to some tick.
data Route { cost: Int, cuts: List<Int> }

// The tick at which each move starts, and then the line's last, or none if the line isn't plain.
pub fn plain_cuts(call: Call, line: [Int]) -> List<Int>? {
  proved require line.size > 1 and stays_within(line, 2 * farthest_pitch)
  claim if result is some(cuts) { has_moves(call, line, cuts, call.moves.size, line.size - 1) }
  claim never panics

  var routes: List<Route?> = List.filled(line.size, none)
  routes[0] = Route { cost: 0, cuts: [0] }
  for index in 0..call.moves.size {
    // Each route has just the moves so far.
    invariant lead_on(call, line, routes, index)

    routes = extended(call, line, routes, index)
  }

  cuts = (try routes[line.size - 1]).cuts
  is_clear = every index, move in call.moves {
    match move.kind {
      :hold => is_clear_hold(call, line, cuts, index)
      :rise | :fall => is_one_slide(line, cuts[index], cuts[index + 1])
        or drift_between_breaks(line, cuts[index], cuts[index + 1], longest_jump(call, line, index))
          is not none
      :break_up | :break_down => true
    }
  }

  if is_clear { cuts } else { none }
}

// Whether the cuts share out all of the line up to `end` among the call's first `count` moves, and
// each rise, fall or break goes its own way by a semitone and a half or more.
pub spec fn has_moves(call: Call, line: [Int], cuts: [Int], count: Int, end: Int) -> Bool {
  0 <= count <= call.moves.size
    and end < line.size
    and cut_in_order(cuts, count, end)
    and (cuts[0], cuts[count]) == (0, end)
    and every index in 0..count {
      goes_its_way(call.moves[index].kind, line[cuts[index + 1]] - line[cuts[index]])
    }
}

spec fn goes_its_way(kind: Kind, cents: Int) -> Bool {
  kind == :hold or cents * kind.direction >= 150
}

spec fn lead_on(call: Call, line: [Int], routes: [Route?], count: Int) -> Bool {
  routes.size == line.size and every end, found in routes {
    if found is some(route) {
      0 <= route.cost <= count * dearest_step and has_moves(call, line, route.cuts, count, end)
    }
  }
}

// The cheapest route that ends the next move at each tick.
fn extended(call: Call, line: [Int], earlier: [Route?], index: Int) -> List<Route?> {
  proved require line.size > 1 and stays_within(line, 2 * farthest_pitch)
  proved require 0 <= index < call.moves.size and lead_on(call, line, earlier, index)
  claim lead_on(call, line, result, index + 1)
  claim never panics

  (kind, joints) = (call.moves[index].kind, call.joints())
  sung_end = joints[index + 1] * whole / joints[call.moves.size]
  longest = longest_jump(call, line, index)
  var routes: List<Route?> = List.filled(line.size, none)
  for start, found in earlier {
    invariant lead_on(call, line, routes, index + 1)

    before = found else continue
    for end in start + 1..=reach(kind, line, start) {
      invariant lead_on(call, line, routes, index + 1)

      lateness = (end * whole / (line.size - 1) - sung_end).abs()
      cost = before.cost
        + cost_of_lateness * lateness
        + (cost_as(kind, line, start, end, longest) else continue)
      if routes[end] is some(best) and best.cost <= cost { continue }
      routes[end] = Route { cost, cuts: before.cuts + [end] }
    }
  }

  routes
}

fn longest_jump(call: Call, line: [Int], index: Int) -> Int {
  proved require line.size > 1 and 0 <= index < call.moves.size
  claim 1 <= result <= longest_flick_ticks
  claim never panics

  joints = call.joints()
  longest_jump_ticks(
    line.size - 1,
    (joints[index + 1] - joints[index]) * whole / joints[call.moves.size],
  )
}

// The last tick at which a move can end. A break is brief, a slide never turns back by over a
// semitone, and a hold stays within one.
fn reach(kind: Kind, line: [Int], start: Int) -> Int {
  proved require stays_within(line, 2 * farthest_pitch) and 0 <= start < line.size
  claim result < line.size and if kind.is_break { result <= start + longest_flick_ticks }
  claim never panics

  last = line.size - 1
  if kind.is_break { return min(start + longest_break_ticks(last), last) }
  var lowest = line[start], highest = line[start]
  for tick in start + 1..=last {
    lowest = min(lowest, line[tick])
    highest = max(highest, line[tick])
    if kind != :rise and line[tick] - lowest > cents_per_semitone { return tick - 1 }
    if kind != :fall and highest - line[tick] > cents_per_semitone { return tick - 1 }
  }

  last
}

// What it costs to take a stretch as this kind of move, or none if it isn't one. A break that
// stands in for a slide can take `longest` ticks.
fn cost_as(kind: Kind, line: [Int], start: Int, end: Int, longest: Int) -> Int? {
  proved require stays_within(line, 2 * farthest_pitch) and 0 <= start < end < line.size
  proved require if kind.is_break { end - start <= longest_flick_ticks }
  proved require 1 <= longest <= longest_flick_ticks
  claim if result is some(cost) {
    0 <= cost <= dearest_step / 2 and goes_its_way(kind, line[end] - line[start])
  }

  claim never panics

  (stretch, cents) = (line[start..=end], line[end] - line[start])
  if kind == :hold {
    return cost_of_bending * bend_in(stretch) + cost_of_drifting * cents.abs()
  }

  if cents * kind.direction < least_move { return none }
  time = (end - start) * whole / (line.size - 1)
  if kind.is_break {
    if not is_clear_break(line, start, end) { return none }
    return cost_of_bending * bend_in(stretch) + cost_of_breaking * time
  }

  // Without its own level ends, it could be part of a break beside a slide that's missing.
  if drift_between_breaks(line, start, end, longest) is some(drift) {
    if is_in_break(line, start, longest) or is_in_break(line, end - 1, longest) { return none }
    return cost_of_bending * drift
  }

  cost_of_turning_back * (span(stretch) - cents.abs()) + cost_of_sliding * time
}

// How many cents a stretch strays over, about the straight line between its ends.
fn bend_in(stretch: [Int]) -> Int {
  proved require stretch.size > 1 and stays_within(stretch, 2 * farthest_pitch)
  claim 0 <= result <= 16 * farthest_pitch
  claim never panics

  ticks = stretch.size - 1
  var lowest = 0, highest = 0
  for tick, pitch in stretch {
    invariant -8 * farthest_pitch * whole <= lowest <= 0 <= highest <= 8 * farthest_pitch * whole

    stray = (pitch - stretch[0]) * whole - (stretch[ticks] - stretch[0]) * (tick * whole / ticks)
    lowest = min(lowest, stray)
    highest = max(highest, stray)
  }

  (highest - lowest).ceil_div(whole)
}

// Any slide stays within a semitone for a while, so a hold has to have under a third of the pace of
// those beside it. That's judged by the middle half of its pitches, which a brief wobble isn't in.
fn is_clear_hold(call: Call, line: [Int], cuts: [Int], index: Int) -> Bool {
  proved require stays_within(line, 2 * farthest_pitch) and 0 <= index < call.moves.size
  proved require cut_in_order(cuts, call.moves.size, line.size - 1)
  claim never panics

  pitches = line[cuts[index]..=cuts[index + 1]].sorted()
  ticks = pitches.size - 1
  if ticks < briefest_level_ticks { return false }
  spread = pitches[ticks - pitches.size / 4] - pitches[pitches.size / 4]
  every beside in max(index - 1, 0)..min(index + 2, call.moves.size) {
    call.moves[beside].kind is not :rise | :fall
      or 6 * spread / ticks <= pace_of(line[cuts[beside]..=cuts[beside + 1]])
  }
}

// Whether a slide has no hold or break in it. At an end of the line, the briefest of holds may be a
// lead-in or a tail.
fn is_one_slide(line: [Int], start: Int, end: Int) -> Bool {
  proved require stays_within(line, 2 * farthest_pitch) and 0 <= start < end < line.size
  claim never panics

  (slide, in_hold, at_end) = (line[start..=end], level_ticks + 1, 3)
  not is_broken_slide(slide)
    and not opens_level(slide, if start == 0 { at_end } else { in_hold })
    and not opens_level(slide.reversed(), if end == line.size - 1 { at_end } else { in_hold })
    and not any tick in 1..slide.size { opens_level(slide[tick..], in_hold) }
}

// Whether a slide is level for this many ticks or more before it sets off. An arc can start slowly,
// but doesn't then go seven times as far in the same time.
fn opens_level(slide: [Int], briefest: Int) -> Bool {
  proved require stays_within(slide, 2 * farthest_pitch) and briefest > 0
  claim never panics

  any ticks in briefest..slide.size {
    (spread, drift) = (span(slide[..=ticks]), (slide[ticks] - slide[0]).abs())
    next = (slide[min(2 * ticks, slide.size - 1)] - slide[ticks]).abs()

    // A tremor spreads a level line, but takes it nowhere.
    next > 7 * spread + 10 or (spread <= wobble_cents and next > 7 * drift + wobble_cents)
  }
}
