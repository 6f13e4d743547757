// Tells calls apart, by two rules.
//
// - A new wolf has to be clearly different from those that are known. That's `differ_for_new_wolf`,
//   which `stands_out` checks.
// - Loading a save checks its wolves again by `differ_for_loading`, and drops one that fails.
//   That's all that the first release asked, and it mustn't get any stricter.
//
// Each rule scores a perfect drawing of one call as a copy of the other, by a shape score of its
// own. Both use the lenient standard, since it takes more than a break where the other has a slide
// to make a call different.

import ./alignment { align }
import ./call { Call, Kind, kinds_heard }
import ./contour { grounded }
import ./fitting { best_unreversed_fit }
import ./overlay { lie_apart, never_overlap }
import ./review { can_review, half_marks }
import ./scoring { score_fit }

// A new wolf passes loading's rule too, or a reload would lose it.
pub spec fn differ_for_new_wolf(a: Call, b: Call) -> Bool {
  differ_for_loading(a, b)
    and differ_in_new_wolf_shape(a, b)
    and never_overlap(a.contour(), b.contour())
}

// The quickest check comes first.
pub fn stands_out(call: Call, known: [Call]) -> Bool {
  claim if result {
    every other in known { differ_for_new_wolf(call, other) }
  }

  known.all(other => lie_apart(call.contour(), other.contour()))
    and known.all(other => differ_for_loading(call, other))
    and known.all(other => differ_in_new_wolf_shape(call, other))
}

pub fn differ_in_new_wolf_shape(a: Call, b: Call) -> Bool {
  claim never panics

  new_wolf_shape(a, b.contour()) <= half_marks and new_wolf_shape(b, a.contour()) <= half_marks
}

// This cuts the line as a review does, which can bring two calls closer than loading finds them.
// But no move is tried as reversed, which would slow the search for a call, and can't score
// over 50.
pub fn new_wolf_shape(call: Call, drawing: [Int]) -> Int {
  require can_review(drawing)
  claim never panics

  line = grounded(drawing)
  score_fit(call, line, best_unreversed_fit(call, line), [], :lenient).shape
}

// Whether two calls have different rises, falls and breaks, and neither gets more than half marks
// as a copy of the other.
pub fn differ_for_loading(a: Call, b: Call) -> Bool {
  claim never panics
  claim if result {
    turns_heard(a.contour()) != turns_heard(b.contour())
      and loading_shape(a, b.contour()) <= 50
      and loading_shape(b, a.contour()) <= 50
  }

  turns(a) != turns(b)
    and loading_shape(a, b.contour()) <= half_marks
    and loading_shape(b, a.contour()) <= half_marks
}

// This only aligns the line with the call as it was sung, and may cut it anywhere. Raising it for
// any pair of calls could lose somebody a saved wolf.
pub fn loading_shape(call: Call, drawing: [Int]) -> Int {
  require can_review(drawing)
  claim never panics

  line = grounded(drawing)
  score_fit(call, line, :closest(align(call, line)), [], :lenient).shape
}

// A call's rises, falls and breaks.
pub fn turns(call: Call) -> List<Kind> {
  call.moves.map(move => move.kind).filter(kind => kind != :hold)
}

spec fn turns_heard(pitches: [Int]) -> [Kind] { kinds_heard(pitches).filter(kind => kind != :hold) }
