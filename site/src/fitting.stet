// Chooses where to cut a line into a piece for each move of a call.
//
// A plain line is cut at its corners. Any other is aligned with the call as it was sung. But
// missing one move changes the height of the whole line, and so the apparent size of every other
// move. So it's then aligned with the call with one move changed: made level, left out, and
// reversed, in that order. Each of those is only kept if it's closer, and the line bears it out.

import ./absence { is_absent }
import ./alignment { Alignment, Miss, Slip, align, align_under, can_align, left_out_by }
import ./breaks { is_in_long_slide, longest_flick_ticks }
import ./call { Call }
import ./contour { are_cuts, cents_per_semitone, cut_in_order, farthest_pitch, span, stays_within }
import ./corners { is_corner, with_ends_at_corners }
import ./fit { Fit, fits }
import ./plain { has_moves, plain_cuts }
import ./scoring { score_fit }

pub fn best_fit(call: Call, line: [Int], lifts: [Int]) -> Fit {
  proved require can_align(call, line)
  claim fits(call, line, result) and ends_at_corners(line, result.cuts())
  claim never panics
  claim if result.miss() is some(miss) and miss.slip == :reversed {
    score_fit(call, line, result, lifts, :strict).shape <= 50
  } else {
    result == best_unreversed_fit(call, line)
  }

  claim if left_out_by(result.miss()) is some(absent) { lacks_only(call, line, result, absent) }
  claim (result is :plain(_)) == (plain_cuts(call, line) is not none)
  claim if result is :plain(cuts) { has_moves(call, line, cuts, call.moves.size, line.size - 1) }

  fit = best_unreversed_fit(call, line)
  if fit is :closest(so_far) { :closest(try_each_reversed(call, line, lifts, so_far)) } else { fit }
}

// The same, but no move is tried as reversed.
pub fn best_unreversed_fit(call: Call, line: [Int]) -> Fit {
  proved require can_align(call, line)
  claim fits(call, line, result) and ends_at_corners(line, result.cuts())
  claim never panics
  claim match result.miss() {
    none => result is :plain(_) or result == :closest(cornered(line, align(call, line)))
    some(miss) if miss.slip == :left_out => lacks_only(call, line, result, miss.index)
    some(miss) => miss.slip == :level and flattens_only(call, line, result, miss.index)
  }

  if plain_cuts(call, line) is some(cuts) { return :plain(cuts) }
  as_sung = cornered(line, align(call, line))
  :closest(try_each_left_out(call, line, try_each_level(call, line, as_sung)))
}

// Tries each rise and fall in turn as level.
fn try_each_level(call: Call, line: [Int], so_far: Alignment) -> Alignment {
  proved require fits(call, line, :closest(so_far))
  claim result == so_far
    or (is_trial(call, line, result, :level)
      and result.miss is some(miss)
      and flattens_only(call, line, :closest(result), miss.index))
  claim never panics

  var closest = so_far
  for index, move in call.moves {
    if move.kind is not :rise | :fall { continue }
    found = align_under(closest.cost, call, line, Miss { index, slip: :level }) else continue
    trial = cornered(line, found)
    if flattens_only(call, line, :closest(trial), index) { closest = trial }
  }

  closest
}

// Tries each rise, fall and break in turn as left out.
fn try_each_left_out(call: Call, line: [Int], so_far: Alignment) -> Alignment {
  proved require fits(call, line, :closest(so_far))
  claim result == so_far
    or (is_trial(call, line, result, :left_out)
      and result.miss is some(miss)
      and lacks_only(call, line, :closest(result), miss.index))
  claim never panics

  // A small move in a hurried hand is easily overlooked, so a line that seems to have every move
  // gets the benefit of the doubt.
  is_whole = score_fit(call, line, :closest(so_far), [], :strict).ticks_all()
  most = if is_whole { so_far.cost / 3 } else { so_far.cost }
  var closest = so_far
  for index, move in call.moves {
    if move.kind == :hold { continue }
    miss = Miss { index, slip: :left_out }
    trial = align_under(min(closest.cost, most), call, line, miss) else continue
    if lacks_only(call, line, :closest(trial), index) { closest = trial }
  }

  closest
}

// Tries each rise, fall and break in turn as going the other way.
fn try_each_reversed(call: Call, line: [Int], lifts: [Int], so_far: Alignment) -> Alignment {
  proved require fits(call, line, :closest(so_far))
  claim result == so_far
    or (is_trial(call, line, result, :reversed)
      and score_fit(call, line, :closest(result), lifts, :strict).shape <= 50)
  claim never panics

  review = score_fit(call, line, :closest(so_far), [], :strict)
  has_leftovers = review.cuts[0] > 0 or review.cuts[call.moves.size] < line.size - 1

  // A line that's already accounted for gets the benefit of the doubt.
  is_explained = so_far.miss is not none or review.ticks_all()
  most = if is_explained { so_far.cost / 3 } else { so_far.cost }
  var closest = so_far
  for index, move in call.moves {
    if move.kind == :hold { continue }

    // One long slide could be cut in two anywhere, so a slide that's missing from it stays missing.
    if would_merge(call, index) and review.marks_only(index, :flattened) and not has_leftovers {
      continue
    }

    miss = Miss { index, slip: :reversed }
    found = align_under(min(closest.cost, most), call, line, miss) else continue
    trial = cornered(line, found)
    if reverses_only(call, line, :closest(trial), lifts, index) { closest = trial }
  }

  closest
}

// Whether this aligns the line, from one corner to another, with a call that has such a slip in it.
spec fn is_trial(call: Call, line: [Int], trial: Alignment, slip: Slip) -> Bool {
  fits(call, line, :closest(trial))
    and ends_at_corners(line, trial.cuts)
    and trial.miss is some(miss)
    and miss.slip == slip
    and 0 <= miss.index < call.moves.size
}

// Whether the slide's piece is nearly level all along, and is the one miss that the fit finds.
fn flattens_only(call: Call, line: [Int], fit: Fit, slide: Int) -> Bool {
  proved require fits(call, line, fit) and 0 <= slide < call.moves.size
  claim never panics

  leeway = max(call.moves[slide].semitones * cents_per_semitone / 4, cents_per_semitone * 3 / 2)
  if span(line[fit.cuts()[slide]..=fit.cuts()[slide + 1]]) > leeway { return false }

  // Neither lifts nor the standard can make a miss, or mend one.
  notes = score_fit(call, line, fit, [], :lenient).notes
  notes[slide].verdict == :flattened and notes.count(note => note.verdict.is_miss) == 1
}

// Whether the line has no sign of this move, and has all the others.
pub fn lacks_only(call: Call, line: [Int], fit: Fit, absent: Int) -> Bool {
  proved require fits(call, line, fit) and 0 <= absent < call.moves.size
  claim never panics

  is_absent(call, line, fit.cuts(), absent)
    and score_fit(call, line, fit, [], :lenient).marks_only(absent, :flattened)
}

// Whether the line has this move the wrong way, and has all the others. A break has to be sudden,
// or any stretch of a slide that goes the other way could be taken for it.
fn reverses_only(call: Call, line: [Int], fit: Fit, lifts: [Int], index: Int) -> Bool {
  proved require fits(call, line, fit) and 0 <= index < call.moves.size
  claim if result { score_fit(call, line, fit, lifts, :strict).shape <= 50 }
  claim never panics

  (start, end) = (fit.cuts()[index], fit.cuts()[index + 1])
  is_slide = end - start > longest_flick_ticks or is_in_long_slide(line, start, end)
  not (call.moves[index].kind.is_break and is_slide)
    and score_fit(call, line, fit, lifts, :strict).marks_only(index, :reversed)
}

// Whether a slide would run into one beside it, if it were reversed.
fn would_merge(call: Call, index: Int) -> Bool {
  kind = call.moves[index].kind
  kind is :rise | :fall and any beside in max(index - 1, 0)..min(index + 2, call.moves.size) {
    call.moves[beside].kind is :rise | :fall and call.moves[beside].kind != kind
  }
}

// The alignment will trim a slide that's too large, and leave the rest of it over. But where a line
// only carries on the same way, nothing was added.
fn cornered(line: [Int], found: Alignment) -> Alignment {
  proved require stays_within(line, 2 * farthest_pitch) and found.cuts.size > 1
  proved require cut_in_order(found.cuts, found.cuts.size - 1, line.size - 1)

  Alignment { ..found, cuts: with_ends_at_corners(line, found.cuts) }
}

spec fn ends_at_corners(line: [Int], cuts: [Int]) -> Bool {
  require stays_within(line, 2 * farthest_pitch)
  require cuts.size > 0 and are_cuts(cuts, line.size - 1)

  is_corner(line, cuts[0]) and is_corner(line, cuts[cuts.size - 1])
}
