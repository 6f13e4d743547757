// An attempt is a sketch that has been howled back, with its review. It's all that the page shows
// of a review, and only this file can make one.

import ./contour { cut_in_order }
import ./night { Wolf }
import ./review { Review, can_review, compare, height_is_ignored, shortest_drawing }
import ./sketch { Sketch, contours_transpose, is_drawn_higher }

pub type Attempt { pub readonly wolf: Wolf, pub readonly ink: Sketch, pub readonly review: Review }
  claim can_review(@ink.contour())
  claim @review == compare(@wolf.call, @ink.contour(), lifts: @ink.lifts())
  claim cut_in_order(@review.cuts, @wolf.call.moves.size, @ink.contour().size - 1)

// Any sketch that's long enough gets its review.
pub fn Attempt.of(wolf: Wolf, ink: Sketch) -> Attempt? {
  claim never panics
  claim terminates
  claim (result is none) == (ink.contour().size < shortest_drawing)
  claim if result is some(attempt) { attempt.wolf == wolf and identical(attempt.ink, ink) }

  drawing = ink.contour()
  if drawing.size < shortest_drawing { return none }
  Attempt { wolf, ink, review: compare(wolf.call, drawing, lifts: ink.lifts()) }
}

// Whatever strokes are made, making them all higher or lower gets the very same review. So drawing
// too high never lowers the shape score.
pub proof fn drawing_higher_changes_nothing(wolf: Wolf, low: Sketch, high: Sketch, cents: Int) {
  require is_drawn_higher(low, high, cents)

  // Only running out of memory could keep these from returning.
  claim if Attempt.of(wolf, low) returns at_pitch and Attempt.of(wolf, high) returns too_high {
    too_high?.review == at_pitch?.review
  }

  contours_transpose(low, high, cents)
  if low.contour().size >= shortest_drawing {
    height_is_ignored(wolf.call, low.contour(), high.contour(), low.lifts(), cents)
  }
}
