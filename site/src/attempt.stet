// An attempt is a sketch that has been howled back, with its review. It's all that the page shows
// of a review, and only this file can make one.

import ./night { Wolf }
import ./review { Review, can_review, compare, shortest_drawing }
import ./sketch { Sketch }

pub type Attempt { pub readonly wolf: Wolf, pub readonly ink: Sketch, pub readonly review: Review }
  claim can_review(@ink.contour())
  claim @review == compare(@wolf.call, @ink.contour(), lifts: @ink.lifts())

// Any sketch that's long enough gets its review.
pub fn Attempt.of(wolf: Wolf, ink: Sketch) -> Attempt? {
  claim never panics
  claim terminates
  claim (result is none) == (ink.contour().size < shortest_drawing)
  claim if result is some(attempt) { attempt.wolf == wolf and identical(attempt.ink, ink) }

  drawing = ink.contour()
  if drawing.size < shortest_drawing { return none }
  Attempt { wolf, ink, review: compare(wolf.call, drawing, lifts: ink.lifts()) }
}
