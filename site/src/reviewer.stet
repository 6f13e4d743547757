// Reviews a line against a call.

import ./call { Call, kinds_heard }
import ./contour { cut_in_order_but, grounded }
import ./fitting { best_fit }
import ./likeness { loading_shape }
import ./plain { plain_cuts }
import ./review { Review, Skill, can_review, half_marks }
import ./scoring { score_fit }

part reviewer_lemmas

// `lifts` has the ticks of the drawing that the pen was lifted to reach.
pub fn review_line(call: Call, drawing: [Int], lifts: [Int] = []) -> Review {
  require can_review(drawing)

  // Any drawing of any call gets a review, which the page can show.
  claim never panics
  claim terminates
  claim cut_in_order_but(result.cuts, call.moves.size, drawing.size - 1, result.left_out)
  claim every skill: Skill { 0 <= result.score(skill) <= 100 }

  // The moves that are listed are exactly those in the pitches that the wolf sings, in order.
  claim result.notes.map(note => note.move) == call.moves
  claim result.notes.map(note => note.move.kind) == kinds_heard(call.contour())

  // Nobody is told that they copied a call well when they missed one of its moves.
  claim if result.is_good_copy() {
    every note in result.notes { note.verdict is not :flattened | :reversed }
  }

  // A line that plainly has just the call's moves has reversed none of them, and added nothing.
  claim result.is_plain == has_plain_cuts(call, drawing)
  claim if result.is_plain {
    result.reverses_nothing()
      and (result.cuts[0], result.cuts[call.moves.size]) == (0, drawing.size - 1)
  }

  line = grounded(drawing)
  review = score_fit(call, line, best_fit(call, line, lifts), lifts, :strict)

  // Saved wolves were told apart by loading's score, so it still has to rule out a win. But it can
  // misread a line that plainly has this call's moves.
  is_beyond_doubt = review.is_plain and review.ticks_all()
  if review.is_good_copy() and not is_beyond_doubt and loading_shape(call, drawing) <= half_marks {
    review.held_to_half_marks()
  } else {
    review
  }
}

pub spec fn has_plain_cuts(call: Call, drawing: [Int]) -> Bool {
  require can_review(drawing)

  plain_cuts(call, grounded(drawing)) is not none
}
