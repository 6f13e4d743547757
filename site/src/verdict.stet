// What became of one move of a call in the listener's drawing.

import json { Json }
import ./breaks { longest_break_share, passes_for_break }
import ./call { Move }
import ./contour { cents_per_semitone, farthest_pitch, is_beyond, stays_within }
import ./piece { Piece }

// `credit` is the most that a drawing with this in it can score for shape.
pub table Verdict | credit: Int | is_miss: Bool {
  caught          | 100         | false
  smoothed        | 85          | false
  jumped          | 85          | false
  drifted         | 85          | false
  skipped         | 85          | false
  flattened       | 65          | true
  reversed        | 50          | true
}

Verdict is Json

// Whether a break has to be sudden, a slide gradual and a hold steady. Otherwise a break only has
// to be brief, a slide not to be, and a hold to end where it began. A review is strict, and
// calls are told apart leniently.
pub type Standard = strict | lenient

// A slide that takes less of the line's time than this, in thousandths, may be called jumped.
const briefest_slide_share = 30

// A swoop makes the whole drawing look larger, and mustn't excuse itself by that.
const widest_hold = 3 * cents_per_semitone

// `semitone` is how many cents the drawing as a whole gives to one of the call's semitones. Judging
// by that leaves a drawing that's too tall or too short all over to the score for range.
//
// Tuning the lenient standard, or a verdict's credit, can lose somebody a saved wolf. Loading tells
// wolves apart by these verdicts (likeness.stet).
pub fn judge(move: Move, drawn: Piece, semitone: Int, standard: Standard) -> Verdict {
  proved require 0 <= semitone <= 32 * farthest_pitch and drawn.ticks >= 0
  proved require stays_within(
    [drawn.cents, drawn.farthest, drawn.context.pace_before, drawn.context.pace_after],
    4 * farthest_pitch,
  )
  proved require stays_within(drawn.context.leaps, 4 * farthest_pitch)
  claim never panics

  // A move that was drawn level or the wrong way is always a miss.
  claim if move.kind != :hold and drawn.cents * move.kind.direction <= 0 { result.is_miss }
  claim if result == :reversed { drawn.cents * move.kind.direction < 0 }
  claim if standard == :strict and move.kind is :rise | :fall and drawn.is_stepped {
    result != :caught
  }

  if move.kind == :hold {
    leeway = semitone * 5 / 2
    if is_beyond(drawn.cents.abs(), leeway) { return :drifted }
    if standard == :strict and is_beyond(drawn.farthest.abs(), min(leeway, widest_hold)) {
      return :drifted
    }

    return if drawn.time < drawn.sung_time / 4 { :skipped } else { :caught }
  }

  wanted = move.semitones * semitone
  least = wanted / 3
  made = drawn.cents * move.kind.direction
  if is_beyond(-made, wanted / 4) { return :reversed }
  if not is_beyond(made, least) { return :flattened }
  if move.kind.is_break {
    if drawn.time > longest_break_share { return :smoothed }
    if standard == :lenient { return :caught }
    is_sudden = passes_for_break(move.kind, drawn.cents, drawn.ticks, drawn.context, least)
    return if is_sudden { :caught } else { :smoothed }
  }

  if standard == :strict and drawn.is_stepped { return :jumped }
  if drawn.time < min(briefest_slide_share, drawn.sung_time / 2) { :jumped } else { :caught }
}
