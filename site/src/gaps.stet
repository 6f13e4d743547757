// A pen that's lifted for a break seldom comes down just where it left off. The line holds across
// the gap, and that hold, which the listener never meant, can throw the whole alignment out. So a
// line with brief gaps is also read with them closed up.

import ./call { Call }
import ./contour { cut_in_order_but, is_transposed }
import ./review { Review, can_review, shortest_drawing }
import ./reviewer { has_plain_cuts, height_is_ignored, left_out_move_is_the_only_miss, review_line }

// `gaps` has the ticks of the drawing that may be closed up.
pub fn compare_across_gaps(call: Call, drawing: [Int], lifts: [Int], gaps: [Int]) -> Review {
  require can_review(drawing)
  claim never panics
  claim terminates
  claim cut_in_order_but(result.cuts, call.moves.size, drawing.size - 1, result.left_out)

  // Closing the gaps never loses a wolf, and a line that has none is read as it is.
  spec as_held = review_line(call, drawing, lifts: lifts)
  claim if as_held.is_good_copy() { result.is_good_copy() }
  claim if gaps.is_empty() { result == as_held }

  // Nor does it hide a move that's missing from the line as the sky shows it.
  claim if as_held.left_out is not none { result == as_held }

  // Otherwise it's just the review of the closed-up line, with no allowance made.
  spec left = ticks_kept(drawing.size, gaps)
  claim result == as_held
    or (left.size >= shortest_drawing
      and result == Review {
        ..review_line(call, pitches_at(drawing, left), lifts: places_in(left, lifts)),
        cuts: result.cuts,
      })

  // If it's plain either way, it has reversed nothing.
  spec can_close = not gaps.is_empty() and left.size >= shortest_drawing
  claim if as_held.is_plain or (can_close and has_plain_cuts(call, pitches_at(drawing, left))) {
    result.reverses_nothing()
  }

  claim if as_held.is_plain { result.is_plain or result.misses_nothing() }

  held = review_line(call, drawing, lifts: lifts)
  if held.left_out is some(absent) {
    proof left_out_move_is_the_only_miss(call, drawing, lifts, absent)
    return held
  }

  kept = ticks_kept(drawing.size, gaps)
  if gaps.is_empty() or kept.size < shortest_drawing { return held }
  closed = review_line(call, pitches_at(drawing, kept), lifts: places_in(kept, lifts))
  if merit(closed) <= merit(held) { return held }
  Review { ..closed, cuts: closed.cuts.map(cut => kept[cut]) }
}

// A wrong size, or a move that's left out or reversed, costs so much shape that a misreading could
// score better. A slide with a gap in it can look like a plain jump until that's closed up.
fn merit(review: Review) -> (Bool, Bool, Bool, Bool, Bool, Int) {
  reverses_one = any index in 0..review.notes.size { review.marks_only(index, :reversed) }
  (
    review.is_good_copy(),
    review.ticks_all(),
    review.is_plain,
    review.left_out is not none,
    reverses_one,
    review.shape,
  )
}

fn ticks_kept(size: Size, gaps: [Int]) -> List<Int> {
  claim every tick in result { 0 <= tick < size }
  claim every later in 0..result.size {
    every earlier in 0..later { result[earlier] < result[later] }
  }

  claim never panics

  List.filled_by(size, tick => tick).filter(tick => not gaps.has(tick))
}

fn pitches_at(drawing: [Int], ticks: [Int]) -> List<Int> { ticks.map(tick => drawing[tick]) }

fn places_in(kept: [Int], ticks: [Int]) -> List<Int> { ticks.filter_map(tick => kept.find(tick)) }

pub proof fn height_is_ignored_across_gaps(
  call: Call,
  drawing: [Int],
  higher: [Int],
  lifts: [Int],
  gaps: [Int],
  cents: Int,
) {
  require can_review(drawing) and can_review(higher) and is_transposed(drawing, higher, cents)
  claim compare_across_gaps(call, higher, lifts, gaps)
    == compare_across_gaps(call, drawing, lifts, gaps)

  height_is_ignored(call, drawing, higher, lifts, cents)
  kept = ticks_kept(drawing.size, gaps)
  if kept.size >= shortest_drawing {
    (low, high) = (pitches_at(drawing, kept), pitches_at(higher, kept))
    height_is_ignored(call, low, high, places_in(kept, lifts), cents)
  }
}
