// Every way of asking whether a line breaks. There are four, since each knows something different
// and has a different mistake to avoid.
//
// - `is_clear_break` finds a break in a line that hasn't been cut yet, for plain.stet and
//   jumps.stet. It has only the pitches, and tries every stretch, so it asks for a whole semitone
//   more than the slide beside it.
// - `passes_for_break` tells a caught break from a smoothed one, for verdict.stet. Its piece has
//   already been matched with a break, and it knows where the pen was lifted, so a tremor more than
//   the slide is enough.
// - `is_break_corner` says where an addition may end or begin, for corners.stet. It looks at one
//   tick, since a corner is only one end of a break.
// - `is_broken_slide` keeps a line from being plain if a slide has a break in it, for plain.stet.
//   It mustn't refuse an arc, or a pen that skips part of the slide, so it asks for the most.

import ./call { Kind }
import ./contour {
  are_cuts, cents_per_semitone, farthest_pitch, is_beyond, stays_within, tremor_cents, whole,
}

// A flick is a break that's drawn without lifting the pen. It takes under 0.3 s.
pub const longest_flick_ticks = 7

// No break takes more of the line's time than this, in thousandths.
pub const longest_break_share = 90

// The slide beside a break is measured over this many ticks. That's enough to even out a tremor,
// and short enough to follow a curve.
const ticks_beside = 3

// The most ticks that a break can take by both limits, in a line that has this many.
pub fn longest_break_ticks(ticks: Int) -> Int {
  proved require 0 <= ticks <= 1 << 48
  claim 1 <= result <= longest_flick_ticks
  claim never panics

  (ticks * longest_break_share / whole).clamp(1, longest_flick_ticks)
}

// Whether the line gets over a semitone further between two ticks than the slide beside them would
// take it. A flick has to be twice as steep too, and can't begin or end with part of that slide.
pub fn is_clear_break(line: [Int], from: Int, to: Int) -> Bool {
  proved require stays_within(line, 2 * farthest_pitch)
  proved require 0 <= from < to < line.size and to - from <= longest_flick_ticks
  claim never panics

  direction = if line[to] < line[from] { -1 } else { 1 }
  cents = (line[to] - line[from]) * direction
  if cents <= cents_per_semitone { return false }
  pace = steepest_pace_near(line, from, to, direction)
  slid = pace * (to - from)
  if cents <= slid + cents_per_semitone { return false }
  ends = min((line[from + 1] - line[from]) * direction, (line[to] - line[to - 1]) * direction)
  to == from + 1 or (cents > 2 * slid + tremor_cents and ends > pace + tremor_cents)
}

// The most cents per tick that the line goes in a direction, just before `from` or just after `to`.
fn steepest_pace_near(line: [Int], from: Int, to: Int, direction: Int) -> Int {
  proved require stays_within(line, 2 * farthest_pitch) and 0 <= from < to < line.size
  proved require direction == 1 or direction == -1
  claim 0 <= result <= 4 * farthest_pitch
  claim never panics

  var pace = 0
  for ticks in 1..=ticks_beside {
    before = (line[from] - line[max(from - ticks, 0)]) * direction
    after = (line[min(to + ticks, line.size - 1)] - line[to]) * direction
    pace = max(pace, max(before, after) / ticks)
  }

  pace
}

// How the line runs in and around one of its pieces. The paces are those of its neighbors, and
// `leaps` has the cents that each lift of the pen crossed within it. `is_in_long_slide` says that
// the line keeps up the piece's pace for longer than a flick can last.
pub data Context { pace_before: Int, pace_after: Int, leaps: List<Int>, is_in_long_slide: Bool }

pub fn context_of(line: [Int], cuts: [Int], index: Int, lifts: [Int]) -> Context {
  proved require stays_within(line, 2 * farthest_pitch) and 0 <= index < cuts.size - 1
  proved require are_cuts(cuts, line.size - 1)
  claim never panics

  (start, end) = (cuts[index], cuts[index + 1])
  (pace_before, pace_after) = paces_of_neighbors(line, cuts, index)
  Context {
    pace_before,
    pace_after,
    leaps: leaps_between(line, start, end, lifts),
    is_in_long_slide: is_in_long_slide(line, start, end),
  }
}

// Whether a piece that goes this many cents in this many ticks is a leap of over `least` cents, or
// a flick. Being brief isn't enough, since the alignment can cut a brief piece from any slide.
pub fn passes_for_break(kind: Kind, cents: Int, ticks: Int, context: Context, least: Int) -> Bool {
  slide = max(context.pace_before * kind.direction, context.pace_after * kind.direction)
  made = cents * kind.direction

  // A pen that's put down again on the same slide hasn't made a break, whether that slide is beside
  // the piece or within it.
  has_leap = context.leaps.any(change => {
    leap = change * kind.direction
    pace_within = (made - leap) / max(ticks - 1, 1)
    is_beyond(leap, max(least, max(slide, pace_within) + tremor_cents))
  })

  if has_leap { return true }
  if ticks > longest_flick_ticks or context.is_in_long_slide { return false }

  // A pointer isn't read once a tick, so one tick of an even slide can be twice as steep as the
  // rest.
  made > 2 * slide * ticks + tremor_cents
}

// The cents per tick at the near ends of the pieces before and after this one. Unlike
// `steepest_pace_near`, it knows the cuts, and stops at a neighbor's far end.
pub fn paces_of_neighbors(line: [Int], cuts: [Int], index: Int) -> (Int, Int) {
  proved require stays_within(line, 2 * farthest_pitch) and 0 <= index < cuts.size - 1
  proved require are_cuts(cuts, line.size - 1)
  claim result.0.abs() <= 4 * farthest_pitch and result.1.abs() <= 4 * farthest_pitch
  claim never panics

  (start, end) = (cuts[index], cuts[index + 1])
  (earlier, later) = reach_into_neighbors(cuts, index, line.size - 1)
  (pace_between(line, earlier, start), pace_between(line, end, later))
}

// The ticks that those paces are measured from and to. An empty piece is looked past.
pub fn reach_into_neighbors(cuts: [Int], index: Int, last_tick: Int) -> (Int, Int) {
  (start, end) = (cuts[index], cuts[index + 1])
  before = if cuts.get(index - 1) == start { 0 } else { cuts[max(index - 1, 0)] }
  after = if cuts.get(index + 2) == end { last_tick } else { cuts[min(index + 2, cuts.size - 1)] }
  (max(start - ticks_beside, before), min(end + ticks_beside, after))
}

pub fn pace_between(line: [Int], from: Int, to: Int) -> Int {
  if from == to { 0 } else { (line[to] - line[from]) / (to - from) }
}

// The alignment can cut a tick or two off a slide, and so leave a piece that's as brief as a flick.
// This puts ticks back on either side until it's too long for one, and asks whether they go at
// three quarters of its pace or more.
pub fn is_in_long_slide(line: [Int], start: Int, end: Int) -> Bool {
  proved require stays_within(line, 2 * farthest_pitch) and 0 <= start <= end < line.size
  claim never panics

  (ticks, cents) = (end - start, line[end] - line[start])
  too_long = longest_flick_ticks + 1
  any from in max(end - too_long, 0)..=min(start, line.size - 1 - too_long) {
    rest = line[from + too_long] - line[from] - cents
    4 * (if cents < 0 { -rest } else { rest }) * ticks >= 3 * cents.abs() * (too_long - ticks)
  }
}

pub fn leaps_between(line: [Int], from: Int, to: Int, lifts: [Int]) -> List<Int> {
  proved require stays_within(line, 2 * farthest_pitch) and 0 <= from and to < line.size
  claim stays_within(result, 4 * farthest_pitch)
  claim never panics

  lifts.filter(tick => from < tick <= to).map(tick => line[tick] - line[tick - 1])
}

// Whether the line's pace changes by over a semitone at this tick, and its steeper side is over
// twice as steep as the line around it. That's measured over longer than a flick can last, so the
// end of a steep slide isn't a break.
pub fn is_break_corner(line: [Int], tick: Int) -> Bool {
  (step_in, step_out) = (line[tick] - line[tick - 1], line[tick + 1] - line[tick])
  if (step_out - step_in).abs() <= cents_per_semitone { return false }
  reach = longest_flick_ticks + 1
  (from, to) = (max(tick - reach, 0), min(tick + reach, line.size - 1))
  max(step_in.abs(), step_out.abs()) * (to - from) > 2 * (line[to] - line[from]).abs()
}

// Whether any tick goes two semitones further than twice the slide's pace would take it. A pen that
// was lifted has the ticks that it missed to make up.
pub fn is_broken_slide(slide: [Int]) -> Bool {
  proved require slide.size > 1 and stays_within(slide, 2 * farthest_pitch)
  claim never panics

  var moved_at = 0
  for tick in 1..slide.size {
    cents = (slide[tick] - slide[tick - 1]).abs()
    if (cents - 2 * cents_per_semitone) / (tick - moved_at) > 2 * pace_of(slide) { return true }
    if cents > 0 { moved_at = tick }
  }

  false
}

// A stretch's cents per tick from end to end, whichever way it goes.
pub fn pace_of(stretch: [Int]) -> Int {
  (stretch[stretch.size - 1] - stretch[0]).abs() / (stretch.size - 1)
}
