// An attempt is a sketch that has been howled back, with its review. It's all that the page shows
// of a review, and only this file can make one.

import ./call { kinds_heard }
import ./contour { cut_in_order_but }
import ./gaps { compare_across_gaps, height_is_ignored_across_gaps }
import ./night { Wolf }
import ./review { Review, Skill, can_review, shortest_drawing }
import ./sketch { Sketch, contours_transpose, is_drawn_higher }

pub type Attempt { pub readonly wolf: Wolf, pub readonly ink: Sketch, pub readonly review: Review }
  claim can_review(@ink.contour())
  claim @review == compare_across_gaps(@wolf.call, @ink.contour(), @ink.lifts(), @ink.brief_gaps())
  claim cut_in_order_but(
    @review.cuts,
    @wolf.call.moves.size,
    @ink.contour().size - 1,
    @review.left_out,
  )
  claim every skill: Skill { 0 <= @review.score(skill) <= 100 }

  // The moves that are listed are exactly those in the pitches that the wolf sings, in order.
  claim @review.notes.map(note => note.move) == @wolf.call.moves
  claim @review.notes.map(note => note.move.kind) == kinds_heard(@wolf.call.contour())

  // Nobody is told that they copied a call well when they missed one of its moves.
  claim if @review.is_good_copy() {
    every note in @review.notes { note.verdict is not :flattened | :reversed }
  }

// Any sketch that's long enough gets its review.
pub fn Attempt.of(wolf: Wolf, ink: Sketch) -> Attempt? {
  claim never panics
  claim terminates
  claim (result is none) == (ink.contour().size < shortest_drawing)
  claim if result is some(attempt) { attempt.wolf == wolf and identical(attempt.ink, ink) }

  drawing = ink.contour()
  if drawing.size < shortest_drawing { return none }
  Attempt {
    wolf,
    ink,
    review: compare_across_gaps(wolf.call, drawing, ink.lifts(), ink.brief_gaps()),
  }
}

// Whatever strokes are made, making them all higher or lower gets the very same review. So drawing
// too high never lowers the shape score.
pub proof fn drawing_higher_changes_nothing(wolf: Wolf, low: Sketch, high: Sketch, cents: Int) {
  require is_drawn_higher(low, high, cents)

  // Only running out of memory could keep these from returning.
  claim if Attempt.of(wolf, low) returns at_pitch and Attempt.of(wolf, high) returns too_high {
    too_high?.review == at_pitch?.review
  }

  contours_transpose(low, high, cents)
  if low.contour().size >= shortest_drawing {
    (lifts, gaps) = (low.lifts(), low.brief_gaps())
    height_is_ignored_across_gaps(wolf.call, low.contour(), high.contour(), lifts, gaps, cents)
  }
}
