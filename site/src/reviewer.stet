// Turns ink into a review. The page comes in by `review_ink`, and each step calls the next.
//
// 1. `review_ink` takes the pitches and seams from a sketch, and stops a pack wolf's call from
//    winning.
// 2. `review_past_hooks` reads the line as it's drawn, and with its hooks straightened
//    (hooks.stet).
// 3. `review_across_gaps` reads each of those with its gaps held, and with the brief ones closed up
//    (gaps.stet).
// 4. `review_line` cuts one such line into a piece for each move (fitting.stet), and judges and
//    scores the pieces (scoring.stet).

import ./call { Call, kinds_heard }
import ./contour { cut_in_order_but, farthest_pitch, grounded, stays_within }
import ./fitting { best_fit }
import ./gaps { closed_up, gap_rank }
import ./hooks { centered, hook_rank, unhooked }
import ./likeness { loading_shape }
import ./night { Wolf }
import ./overlay { retraces }
import ./plain { plain_cuts }
import ./review { Review, Skill, can_review, half_marks, shortest_drawing }
import ./scoring { score_fit }
import ./sketch { Seams, Sketch }

part reviewer_lemmas

// `pack` has the wolves that have already joined.
pub fn review_ink(call: Call, ink: Sketch, pack: [Wolf]) -> Review {
  proved require can_review(ink.contour())

  spec scored = review_past_hooks(call, ink.contour(), ink.seams())
  claim result == scored or (scored.is_good_copy() and repeats_any(pack, ink.contour(), ink.gaps()))

  (drawing, seams) = (ink.contour(), ink.seams())
  review = review_past_hooks(call, drawing, seams)

  // Calls are told apart by scoring one copy of each. Another copy, with straight strokes or with
  // gaps, can be aligned quite differently and scrape a win.
  if review.is_good_copy() and repeats_any(pack, drawing, seams.gaps) {
    review.held_to_half_marks()
  } else {
    review
  }
}

fn review_past_hooks(call: Call, drawing: [Int], seams: Seams) -> Review {
  require can_review(drawing)
  claim never panics
  claim terminates
  claim cut_in_order_but(result.cuts, call.moves.size, drawing.size - 1, result.left_out)
  claim if result.is_good_copy() {
    every note in result.notes { note.verdict is not :flattened | :reversed }
  }

  // It's just the review of one line or the other, and a plain copy's own review stands.
  spec as_drawn = review_across_gaps(call, drawing, seams)
  spec straightened = unhooked(centered(drawing), seams)
  claim result == as_drawn or result == review_across_gaps(call, straightened, seams)
  claim if as_drawn.is_plain and as_drawn.ticks_all() { result == as_drawn }

  // Straightening never costs a clean review, or gets a plain line's move called reversed.
  claim if as_drawn.misses_nothing() { result.misses_nothing() }
  claim if as_drawn.is_plain { result.reverses_nothing() }

  drawn = review_across_gaps(call, drawing, seams)
  if drawn.is_plain and drawn.ticks_all() { return drawn }
  hooked = centered(drawing)
  line = unhooked(hooked, seams)
  if line == hooked { return drawn }
  straight = review_across_gaps(call, line, seams)
  if hook_rank(straight) > hook_rank(drawn) { straight } else { drawn }
}

pub fn review_across_gaps(call: Call, drawing: [Int], seams: Seams) -> Review {
  require can_review(drawing)
  claim never panics
  claim terminates
  claim cut_in_order_but(result.cuts, call.moves.size, drawing.size - 1, result.left_out)
  claim if result.is_good_copy() {
    every note in result.notes { note.verdict is not :flattened | :reversed }
  }

  // Closing the gaps never loses a wolf, and a line that has none is read as it is.
  spec as_held = review_line(call, drawing, lifts: seams.lifts)
  claim if as_held.is_good_copy() { result.is_good_copy() }
  claim if seams.brief_gaps.is_empty() { result == as_held }

  // Nor does it hide a move that's missing from the line as the sky shows it.
  claim if as_held.left_out is not none { result == as_held }

  // Otherwise it's just the review of the closed-up line, with no allowance made.
  spec left = closed_up(drawing, seams)
  spec can_close = not seams.brief_gaps.is_empty() and left.pitches.size >= shortest_drawing
  claim result == as_held
    or (can_close
      and result
        == Review { ..review_line(call, left.pitches, lifts: left.lifts), cuts: result.cuts })

  // If it's plain either way, it has reversed nothing.
  claim if as_held.is_plain or (can_close and has_plain_cuts(call, left.pitches)) {
    result.reverses_nothing()
  }

  claim if as_held.is_plain { result.is_plain or result.misses_nothing() }

  held = review_line(call, drawing, lifts: seams.lifts)
  if held.left_out is some(absent) {
    proof left_out_move_is_the_only_miss(call, drawing, seams.lifts, absent)
    return held
  }

  if seams.brief_gaps.is_empty() { return held }
  line = closed_up(drawing, seams)
  if line.pitches.size < shortest_drawing { return held }
  closed = review_line(call, line.pitches, lifts: line.lifts)

  // Only a reading that wins, ticks every move or is plain can outrank a plain one.
  prove if closed.is_good_copy() or closed.ticks_all() or closed.is_plain {
    closed.reverses_nothing()
  }

  prove if held.is_good_copy() or held.ticks_all() or held.is_plain { held.reverses_nothing() }
  if gap_rank(closed) <= gap_rank(held) { return held }
  Review { ..closed, cuts: closed.cuts.map(cut => line.ticks[cut]) }
}

// `lifts` has the ticks of the drawing that the pen was lifted to reach.
pub fn review_line(call: Call, drawing: [Int], lifts: [Int] = []) -> Review {
  require can_review(drawing)

  // Any drawing of any call gets a review, which the page can show.
  claim never panics
  claim terminates
  claim cut_in_order_but(result.cuts, call.moves.size, drawing.size - 1, result.left_out)
  claim every skill: Skill { 0 <= result.score(skill) <= 100 }

  // The moves that are listed are exactly those in the pitches that the wolf sings, in order.
  claim result.notes.map(note => note.move) == call.moves
  claim result.notes.map(note => note.move.kind) == kinds_heard(call.contour())

  // Nobody is told that they copied a call well when they missed one of its moves.
  claim if result.is_good_copy() {
    every note in result.notes { note.verdict is not :flattened | :reversed }
  }

  // A line that plainly has just the call's moves has reversed none of them, and added nothing.
  claim result.is_plain == has_plain_cuts(call, drawing)
  claim if result.is_plain {
    result.reverses_nothing()
      and (result.cuts[0], result.cuts[call.moves.size]) == (0, drawing.size - 1)
  }

  line = grounded(drawing)
  review = score_fit(call, line, best_fit(call, line, lifts), lifts, :strict)

  // Saved wolves were told apart by loading's score, so it still has to rule out a win. But it can
  // misread a line that plainly has this call's moves.
  is_beyond_doubt = review.is_plain and review.ticks_all()
  if review.is_good_copy() and not is_beyond_doubt and loading_shape(call, drawing) <= half_marks {
    review.held_to_half_marks()
  } else {
    review
  }
}

pub spec fn has_plain_cuts(call: Call, drawing: [Int]) -> Bool {
  require can_review(drawing)

  plain_cuts(call, grounded(drawing)) is not none
}

// Whether a drawing is the call of a wolf that's in the pack. `gaps` has the ticks with no ink.
pub fn repeats_any(pack: [Wolf], drawing: [Int], gaps: [Int]) -> Bool {
  proved require stays_within(drawing, farthest_pitch)
  claim result == any known in pack { retraces(known.call.contour(), drawing, gaps) }
  claim never panics
  claim terminates

  pack.any(known => retraces(known.call.contour(), drawing, gaps))
}
