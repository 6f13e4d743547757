// One move of a review, to be heard by itself: first as the wolf sang it, and then as it was drawn.

import ./attempt { Attempt }
import ./contour { is_transposed }
import ./voice { Singer, Voice }

// These are both 0.4 s.
const context_ticks = 10
const rest_ticks = 10

pub fn voices_of_move(
  attempt: Attempt,
  index: Int,
  singer: Singer,
  is_slow: Bool,
) -> (Voice, Voice) {
  require 0 <= index < attempt.wolf.call.moves.size

  // What's heard is just that stretch of the call, and then of the line, from the same pitch.
  spec call = attempt.wolf.call
  spec cuts = attempt.review.cuts
  spec drawn = around(attempt.ink.contour(), cuts[index], cuts[index + 1])
  claim result.0.pitches
    == around(call.contour(), call.ticks_before(index), call.ticks_before(index + 1))
  claim is_transposed(drawn, result.1.pitches, result.0.pitches[0] - drawn[0])
  claim result.0.singer == singer and result.1.singer == :listener
  claim result.0.is_slow == is_slow and result.1.is_slow == is_slow

  // They never sound at once, and neither is too short to have a length.
  claim result.0.delay == 0 and result.1.delay > result.0.last_tick()
  claim result.0.pitches.size > 1 and result.1.pitches.size > 1
  claim never panics

  (sung_from, sung) = piece_of(attempt.wolf.call.contour(), attempt.wolf.call.joints(), index)
  (drawn_from, line) = piece_of(attempt.ink.contour(), attempt.review.cuts, index)
  wolf = Voice { singer, pitches: sung, excerpt_from: sung_from, is_slow }
  shift = wolf.pitches[0] - line[0]
  listener = Voice {
    singer: :listener,
    pitches: line.map(pitch => pitch + shift),
    delay: wolf.last_tick() + rest_ticks,
    excerpt_from: drawn_from,
    is_slow,
  }

  (wolf, listener)
}

// The pitches from one tick to another, with 0.4 s more on either side where there's that much.
spec fn around(pitches: [Int], start: Int, end: Int) -> [Int] {
  require 0 <= start <= end < pitches.size

  pitches[max(start - 10, 0)..min(end + 11, pitches.size)]
}

// Gives the tick that it starts from too.
fn piece_of(pitches: [Int], cuts: [Int], index: Int) -> (Int, List<Int>) {
  from = max(cuts[index] - context_ticks, 0)
  to = min(cuts[index + 1] + context_ticks, pitches.size - 1)
  (from, pitches[from..=to])
}
