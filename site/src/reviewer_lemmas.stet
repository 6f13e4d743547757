part of reviewer

// What's proved of every review, beyond the claims in reviewer.stet. None of this runs.

import ./alignment { left_out_by }
import ./breaks {
  is_in_long_slide, leaps_between, pace_between, paces_of_neighbors, reach_into_neighbors,
}
import ./contour { are_cuts, is_transposed }
import ./corners { is_corner }
import ./fit { Fit, fits }
import ./fitting { best_unreversed_fit, lacks_only }
import ./hooks { centering_ignores_height }
import ./jumps { is_stepped }
import ./likeness { differ_in_new_wolf_shape, new_wolf_shape }
import ./piece { farthest_from_start }
import ./scoring { is_leap_or_flick, least_credit, verdict_on }

// Moving a drawing up or down changes nothing in its review, so it never lowers the shape score.
pub proof fn height_is_ignored(
  call: Call,
  drawing: [Int],
  higher: [Int],
  lifts: [Int],
  cents: Int,
) {
  require can_review(drawing) and can_review(higher) and is_transposed(drawing, higher, cents)
  claim review_line(call, higher, lifts: lifts) == review_line(call, drawing, lifts: lifts)

  prove grounded(higher) == grounded(drawing)
}

pub proof fn height_is_ignored_across_gaps(
  call: Call,
  drawing: [Int],
  higher: [Int],
  seams: Seams,
  cents: Int,
) {
  require can_review(drawing) and can_review(higher) and is_transposed(drawing, higher, cents)
  claim review_across_gaps(call, higher, seams) == review_across_gaps(call, drawing, seams)

  height_is_ignored(call, drawing, higher, seams.lifts, cents)
  (low, high) = (closed_up(drawing, seams), closed_up(higher, seams))
  if low.pitches.size >= shortest_drawing {
    height_is_ignored(call, low.pitches, high.pitches, low.lifts, cents)
  }
}

pub proof fn height_is_ignored_past_hooks(
  call: Call,
  drawing: [Int],
  higher: [Int],
  seams: Seams,
  cents: Int,
) {
  require can_review(drawing) and can_review(higher) and is_transposed(drawing, higher, cents)
  claim review_past_hooks(call, higher, seams) == review_past_hooks(call, drawing, seams)

  height_is_ignored_across_gaps(call, drawing, higher, seams, cents)
  centering_ignores_height(drawing, higher, cents)
}

pub proof fn repeats_at_any_height(pack: [Wolf], low: [Int], high: [Int], gaps: [Int], cents: Int) {
  require stays_within(low, farthest_pitch) and stays_within(high, farthest_pitch)
  require is_transposed(low, high, cents)
  claim repeats_any(pack, high, gaps) == repeats_any(pack, low, gaps)
}

// A break is never ticked on a stretch of an even slide, whatever its pace, if that slide lasts
// over 0.3 s. A briefer one has to run on beside the break for three ticks, or else through the
// whole of the next or the previous move.
pub proof fn even_slides_are_not_breaks(
  call: Call,
  drawing: [Int],
  lifts: [Int],
  index: Int,
  from: Int,
  to: Int,
  pace: Int,
) {
  require can_review(drawing) and 0 <= from < to < drawing.size
  require 0 < index < call.moves.size - 1 and call.moves[index].kind.is_break
  require slides_evenly(drawing, from, to, pace)

  spec review = review_line(call, drawing, lifts: lifts)
  claim if is_stretch_of(review.cuts, index, from, to) { review.notes[index].verdict != :caught }

  if is_stretch_of(review.cuts, index, from, to) {
    (line, direction) = (grounded(drawing), call.moves[index].kind.direction)

    // Being caught takes a leap or a flick, and each lemma rules out both.
    prove if review.notes[index].verdict == :caught {
      is_leap_or_flick(line, review.cuts, index, lifts, direction)
    }

    if runs_on_beside(review.cuts, index, from, to) {
      nothing_outruns_its_own_slide(line, review.cuts, index, lifts, direction, from, to, pace)
    } else {
      long_slides_are_not_sudden(line, review.cuts, index, lifts, direction, from, to, pace)
    }
  }
}

proof fn nothing_outruns_its_own_slide(
  line: [Int],
  cuts: [Int],
  index: Int,
  lifts: [Int],
  direction: Int,
  from: Int,
  to: Int,
  pace: Int,
) {
  require stays_within(line, 2 * farthest_pitch) and 0 < index < cuts.size - 2
  require are_cuts(cuts, line.size - 1) and (direction == 1 or direction == -1)
  require 0 <= from < to < line.size and slides_evenly(line, from, to, pace)
  require is_stretch_of(cuts, index, from, to) and runs_on_beside(cuts, index, from, to)
  claim not is_leap_or_flick(line, cuts, index, lifts, direction)

  (start, end) = (cuts[index], cuts[index + 1])

  // The piece and the line beside it have the same pace.
  if end - start <= 7 { even_slides_add_up(line, start, end, pace) }
  (earlier, later) = reach_into_neighbors(cuts, index, line.size - 1)
  if from <= earlier < start {
    // The slide runs on before the break.
    even_slides_add_up(line, earlier, start, pace)
    prove pace <= pace_between(line, earlier, start) <= pace + 1
  } else {
    // The slide runs on after the break, and not before it.
    even_slides_add_up(line, end, later, pace)
  }

  (before, after) = paces_of_neighbors(line, cuts, index)
  slide = max(before * direction, after * direction)
  made = (line[end] - line[start]) * direction

  // So the piece is no flick.
  prove if end - start <= 7 and made > 100 { made <= 2 * slide * (end - start) }

  // Nor does any leap outrun the slide beside the piece.
  prove every cents in leaps_between(line, start, end, lifts) { cents * direction <= slide + 2 }
}

proof fn long_slides_are_not_sudden(
  line: [Int],
  cuts: [Int],
  index: Int,
  lifts: [Int],
  direction: Int,
  from: Int,
  to: Int,
  pace: Int,
) {
  require stays_within(line, 2 * farthest_pitch) and 0 < index < cuts.size - 2
  require are_cuts(cuts, line.size - 1) and (direction == 1 or direction == -1)
  require 0 <= from < to < line.size and slides_evenly(line, from, to, pace)
  require is_stretch_of(cuts, index, from, to) and not runs_on_beside(cuts, index, from, to)
  claim not is_leap_or_flick(line, cuts, index, lifts, direction)

  (start, end) = (cuts[index], cuts[index + 1])
  even_slides_add_up(line, start, end, pace)
  made = (line[end] - line[start]) * direction
  prove end - start > 1
  prove every cents in leaps_between(line, start, end, lifts) { pace <= cents <= pace + 1 }
  prove every cents in leaps_between(line, start, end, lifts) {
    cents * direction <= (made - cents * direction) / (end - start - 1) + 2
  }

  // No leap outruns the rest of the piece, and what looks like a flick is part of the slide.
  prove if end - start <= 7 and made > 100 { is_in_long_slide(line, start, end) }
}

// A straight line's steps are all the same, but for rounding.
spec fn slides_evenly(drawing: [Int], from: Int, to: Int, pace: Int) -> Bool {
  every tick in from..to { pace <= drawing[tick + 1] - drawing[tick] <= pace + 1 }
}

spec fn is_stretch_of(cuts: [Int], index: Int, from: Int, to: Int) -> Bool {
  from <= cuts[index] < cuts[index + 1] <= to
    and (to - from >= 8 or runs_on_beside(cuts, index, from, to))
}

spec fn runs_on_beside(cuts: [Int], index: Int, from: Int, to: Int) -> Bool {
  (before, start, end, after) = (cuts[index - 1], cuts[index], cuts[index + 1], cuts[index + 2])
  from <= start - 3 or from <= before < start or end + 3 <= to or end < after <= to
}

proof fn even_slides_add_up(drawing: [Int], from: Int, to: Int, pace: Int) {
  require 0 <= from <= to < drawing.size and slides_evenly(drawing, from, to, pace)
  claim pace * (to - from) <= drawing[to] - drawing[from] <= (pace + 1) * (to - from)

  if from < to { even_slides_add_up(drawing, from, to - 1, pace) }
}

// A rise or fall is never ticked on a stretch of the line that only holds and breaks.
pub proof fn steps_are_not_slides(call: Call, drawing: [Int], lifts: [Int], index: Int) {
  require can_review(drawing) and 0 <= index < call.moves.size
  require call.moves[index].kind is :rise | :fall

  spec review = review_line(call, drawing, lifts: lifts)
  claim if is_stepped(drawing, review.cuts[index], review.cuts[index + 1]) {
    review.notes[index].verdict != :caught
  }

  line = grounded(drawing)
  fit = best_fit(call, line, lifts)
  (start, end) = (fit.cuts()[index], fit.cuts()[index + 1])
  prove review.notes[index].verdict == verdict_on(call, line, fit, lifts, :strict, index)
  prove if is_stepped(drawing, start, end) { is_stepped(line, start, end) }
}

// A hold is only ticked if all of its piece is within three semitones of where that starts.
pub proof fn ticked_holds_are_steady(call: Call, drawing: [Int], lifts: [Int], index: Int) {
  require can_review(drawing) and 0 <= index < call.moves.size and call.moves[index].kind == :hold

  spec review = review_line(call, drawing, lifts: lifts)
  claim if review.notes[index].verdict == :caught {
    every tick in review.cuts[index]..=review.cuts[index + 1] {
      (drawing[tick] - drawing[review.cuts[index]]).abs() <= 300
    }
  }

  line = grounded(drawing)
  fit = best_fit(call, line, lifts)
  (start, end) = (fit.cuts()[index], fit.cuts()[index + 1])
  farthest = farthest_from_start(line[start..=end])
  prove review.notes[index].verdict == verdict_on(call, line, fit, lifts, :strict, index)
  prove if review.notes[index].verdict == :caught { farthest.abs() <= 300 }
  prove every tick in start..=end {
    (line[start..=end][tick - start] - line[start]).abs() <= farthest.abs()
  }
}

// Nothing is called an addition up to the middle of a slide or a hold, with the rest of that taken
// for a move.
pub proof fn additions_split_nothing(call: Call, drawing: [Int], lifts: [Int]) {
  require can_review(drawing)

  spec cuts = review_line(call, drawing, lifts: lifts).cuts
  claim not carries_on(drawing, cuts[0]) and not carries_on(drawing, cuts[call.moves.size])

  line = grounded(drawing)

  // Both outer cuts are at corners, and no line carries on through one.
  corners_change_the_line(line, cuts[0])
  corners_change_the_line(line, cuts[call.moves.size])
}

proof fn corners_change_the_line(line: [Int], tick: Int) {
  require stays_within(line, 2 * farthest_pitch) and 0 <= tick < line.size
  require is_corner(line, tick)
  claim not carries_on(line, tick)
}

// Whether a line goes straight through a tick, or slides the same way on both sides of it at any
// two paces from 1.25 to 25 semitones a second.
spec fn carries_on(drawing: [Int], tick: Int) -> Bool {
  if not (0 < tick < drawing.size - 1) { return false }
  (before, after) = (drawing[tick] - drawing[tick - 1], drawing[tick + 1] - drawing[tick])
  (after - before).abs() <= 1
    or (5 <= before <= 100 and 5 <= after <= 100)
    or (-100 <= before <= -5 and -100 <= after <= -5)
}

// A move that's found to be left out is flattened, it's the only miss, and the wolf isn't won.
pub proof fn left_out_move_is_the_only_miss(call: Call, drawing: [Int], lifts: [Int], absent: Int) {
  require can_review(drawing) and 0 <= absent < call.moves.size

  spec review = review_line(call, drawing, lifts: lifts)
  claim if review.left_out == absent {
    review.notes[absent].verdict == :flattened
      and not review.is_good_copy()
      and every index in 0..call.moves.size {
        review.notes[index].verdict.is_miss == (index == absent)
      }
  }

  line = grounded(drawing)
  fit = best_fit(call, line, lifts)
  prove review.notes == score_fit(call, line, fit, lifts, :strict).notes
  prove review.left_out == left_out_by(fit.miss())
  leniency_only_adds(call, line, fit, lifts)
  if review.left_out == absent {
    prove lacks_only(call, line, fit, absent)
    prove score_fit(call, line, fit, [], :lenient).marks_only(absent, :flattened)
  }
}

// A review gives a new wolf's call no more than half marks as a copy of a known one, or the
// reverse.
pub proof fn known_calls_score_little(a: Call, b: Call, lifts: [Int]) {
  require differ_in_new_wolf_shape(a, b)
  claim review_line(a, b.contour(), lifts: lifts).shape <= 50
  claim review_line(b, a.contour(), lifts: lifts).shape <= 50

  new_wolf_shape_bounds_reviews(a, b.contour(), lifts)

  // It's the same the other way round.
  new_wolf_shape_bounds_reviews(b, a.contour(), lifts)
}

// A line only gets over half marks for shape if it gets as much by the score for a new wolf.
pub proof fn new_wolf_shape_bounds_reviews(call: Call, drawing: [Int], lifts: [Int]) {
  require can_review(drawing)
  claim review_line(call, drawing, lifts: lifts).shape <= max(new_wolf_shape(call, drawing), 50)

  line = grounded(drawing)
  leniency_only_adds(call, line, best_unreversed_fit(call, line), lifts)
}

// A line that has no more than half marks by loading's score only wins if it plainly has every
// move. `differ_for_loading` says that of any saved wolf's call, as a copy of another's.
pub proof fn loading_shape_stops_doubtful_wins(call: Call, drawing: [Int], lifts: [Int]) {
  require can_review(drawing)

  spec review = review_line(call, drawing, lifts: lifts)
  claim if loading_shape(call, drawing) <= 50 and review.is_good_copy() {
    review.is_plain and review.ticks_all()
  }
}

proof fn leniency_only_adds(call: Call, line: [Int], fit: Fit, lifts: [Int]) {
  require fits(call, line, fit)

  spec lenient = score_fit(call, line, fit, [], :lenient)
  spec strict = score_fit(call, line, fit, lifts, :strict)
  claim strict.shape <= lenient.shape
  claim every i in 0..call.moves.size {
    (strict.notes[i].verdict == :flattened) == (lenient.notes[i].verdict == :flattened)
      and strict.notes[i].verdict.is_miss == lenient.notes[i].verdict.is_miss
  }

  prove every i in 0..call.moves.size {
    strict.notes[i].verdict == lenient.notes[i].verdict
      or (strict.notes[i].verdict is :smoothed | :jumped | :drifted
        and lenient.notes[i].verdict is :caught | :skipped)
  } by {
    leniency_only_ticks(call, line, fit, lifts, i)
  }

  prove every i in 0..call.moves.size {
    strict.notes[i].verdict.credit <= lenient.notes[i].verdict.credit
  }

  prove least_credit(strict.notes) <= least_credit(lenient.notes)
}

proof fn leniency_only_ticks(call: Call, line: [Int], fit: Fit, lifts: [Int], index: Int) {
  require fits(call, line, fit) and 0 <= index < call.moves.size

  spec strict = verdict_on(call, line, fit, lifts, :strict, index)
  spec lenient = verdict_on(call, line, fit, [], :lenient, index)
  claim strict == lenient
    or (strict is :smoothed | :jumped | :drifted and lenient is :caught | :skipped)
}
