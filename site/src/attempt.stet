// An attempt is a sketch that has been howled back, with its review. It's all that the page shows
// of a review, and only this file can make one.

import ./call { kinds_heard }
import ./contour { cut_in_order_but }
import ./night { Wolf }
import ./overlay { retraces }
import ./review { Review, Skill, can_review, shortest_drawing }
import ./reviewer {
  has_plain_cuts, height_is_ignored_past_hooks, repeats_any, repeats_at_any_height, review_ink,
}
import ./sketch { Sketch, contours_transpose, is_drawn_higher }

// `pack` has the wolves that had already joined.
pub type Attempt {
  pub readonly wolf: Wolf,
  pub readonly ink: Sketch,
  pub readonly review: Review,
  pack: List<Wolf>,
}
  claim can_review(@ink.contour())
  claim @review == review_ink(@wolf.call, @ink, @pack)
  claim cut_in_order_but(
    @review.cuts,
    @wolf.call.moves.size,
    @ink.contour().size - 1,
    @review.left_out,
  )
  claim every skill: Skill { 0 <= @review.score(skill) <= 100 }

  // The moves that are listed are exactly those in the pitches that the wolf sings, in order.
  claim @review.notes.map(note => note.move) == @wolf.call.moves
  claim @review.notes.map(note => note.move.kind) == kinds_heard(@wolf.call.contour())

  // Nobody is told that they copied a call well when they missed one of its moves.
  claim if @review.is_good_copy() {
    every note in @review.notes { note.verdict is not :flattened | :reversed }
  }

  // Nor that they reversed a move, when their line plainly has just the call's.
  claim if has_plain_cuts(@wolf.call, @ink.contour()) { @review.reverses_nothing() }

  // A pack wolf's call wins no other.
  claim if repeats_any(@pack, @ink.contour(), @ink.gaps()) { not @review.is_good_copy() }

// Any sketch that's long enough gets its review.
pub fn Attempt.of(wolf: Wolf, ink: Sketch, pack: [Wolf]) -> Attempt? {
  claim never panics
  claim terminates
  claim (result is none) == (ink.contour().size < shortest_drawing)
  claim if result is some(attempt) {
    attempt.wolf == wolf and identical(attempt.ink, ink) and attempt.pack == pack
  }

  if ink.contour().size < shortest_drawing { return none }
  Attempt { wolf, ink, review: review_ink(wolf.call, ink, pack), pack }
}

// Nobody can win a new wolf by copying the call of one in the pack, at any height, wherever they
// lift the pen and for however long.
pub proof fn repeating_wins_nothing(attempt: Attempt, known: Wolf, cents: Int) {
  require attempt.pack.has(known)

  spec (song, drawing, gaps) = (known.call.contour(), attempt.ink.contour(), attempt.ink.gaps())
  spec is_exact_copy = drawing.size == song.size
    and drawing[0] == song[0] + cents
    and every tick, pitch in drawing { pitch == song[tick] + cents or gaps.has(tick) }

  claim if is_exact_copy { not attempt.review.is_good_copy() }

  if is_exact_copy { prove retraces(song, drawing, gaps) }
}

// Whatever strokes are made, making them all higher or lower gets the very same review. So drawing
// too high never lowers the shape score.
pub proof fn drawing_higher_changes_nothing(
  wolf: Wolf,
  pack: [Wolf],
  low: Sketch,
  high: Sketch,
  cents: Int,
) {
  require is_drawn_higher(low, high, cents)

  // Only running out of memory could keep these from returning.
  claim if Attempt.of(wolf, low, pack) returns at_pitch
      and Attempt.of(wolf, high, pack) returns too_high {
    too_high?.review == at_pitch?.review
  }

  contours_transpose(low, high, cents)
  if low.contour().size >= shortest_drawing {
    (line, higher, seams) = (low.contour(), high.contour(), low.seams())
    height_is_ignored_past_hooks(wolf.call, line, higher, seams, cents)
    repeats_at_any_height(pack, line, higher, seams.gaps, cents)
  }
}
