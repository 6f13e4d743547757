// What became of one move of a call in the listener's drawing.

import json { Json }
import ./call { Kind, Move }
import ./contour { cents_per_semitone, farthest_pitch, stays_within }

// `credit` is the most that a drawing with this in it can score for shape.
pub table Verdict | credit: Int | is_miss: Bool {
  caught          | 100         | false
  smoothed        | 85          | false
  jumped          | 85          | false
  drifted         | 85          | false
  skipped         | 85          | false
  flattened       | 65          | true
  reversed        | 50          | true
}

Verdict is Json

// The piece of a drawing that's matched with a move. It ends `cents` from where it starts, and gets
// `farthest` from there on the way. `time` is its share of the drawing and `sung_time` is the
// move's share of the call, both in thousandths. The paces are the line's cents per tick on each
// side of it, and `leaps` has the cents that each lift of the pen jumped within it.
// `is_in_long_slide` says that the line keeps up its pace for longer than a flick can last, and
// `is_stepped` that the piece only holds and breaks.
pub data Piece {
  cents: Int,
  farthest: Int,
  ticks: Int,
  time: Int,
  sung_time: Int,
  pace_before: Int,
  pace_after: Int,
  leaps: List<Int>,
  is_in_long_slide: Bool,
  is_stepped: Bool,
}

// Whether a break has to be sudden, a slide gradual and a hold steady. Otherwise a break only has
// to be brief, a slide not to be, and a hold to end where it began.
pub type Standard = strict | lenient

pub const longest_break = 90
const briefest_slide = 30
pub const longest_flick_ticks = 7

// A swoop makes the whole drawing look larger, and mustn't excuse itself by that.
const widest_hold = 3 * cents_per_semitone

// An even slide may get this far ahead of itself by accident.
const wobble_cents = 25

// `semitone` is how many cents the drawing as a whole gives to one of the call's semitones. Judging
// by that leaves a drawing that's too tall or too short all over to the score for range.
pub fn judge(move: Move, drawn: Piece, semitone: Int, standard: Standard) -> Verdict {
  proved require 0 <= semitone <= 32 * farthest_pitch and drawn.ticks >= 0
  proved require stays_within(
    [drawn.cents, drawn.farthest, drawn.pace_before, drawn.pace_after],
    4 * farthest_pitch,
  )
  proved require stays_within(drawn.leaps, 4 * farthest_pitch)
  claim never panics

  // A move that was drawn level or the wrong way is always a miss.
  claim if move.kind != :hold and drawn.cents * move.kind.direction <= 0 { result.is_miss }
  claim if result == :reversed { drawn.cents * move.kind.direction < 0 }

  if move.kind == :hold {
    leeway = semitone * 5 / 2
    if is_beyond(drawn.cents.abs(), leeway) { return :drifted }
    if standard == :strict and is_beyond(drawn.farthest.abs(), min(leeway, widest_hold)) {
      return :drifted
    }

    return if drawn.time < drawn.sung_time / 4 { :skipped } else { :caught }
  }

  wanted = move.semitones * semitone
  least = wanted / 3
  made = drawn.cents * move.kind.direction
  if is_beyond(-made, wanted / 4) { return :reversed }
  if not is_beyond(made, least) { return :flattened }
  if move.kind.is_break {
    if drawn.time > longest_break { return :smoothed }
    return if standard == :lenient or drawn.is_sudden(move.kind, least) {
      :caught
    } else {
      :smoothed
    }
  }

  if standard == :strict and drawn.is_stepped { return :jumped }
  if drawn.time < min(briefest_slide, drawn.sung_time / 2) { :jumped } else { :caught }
}

// Being brief isn't enough for a break, since the alignment can cut a brief piece from any slide.
fn Piece.is_sudden(self, kind: Kind, least: Int) -> Bool {
  slide = max(@pace_before * kind.direction, @pace_after * kind.direction)
  made = @cents * kind.direction

  // A pen that's put down again on the same slide hasn't made a break, whether that slide is beside
  // the piece or within it.
  has_leap = @leaps.any(cents => {
    leap = cents * kind.direction
    pace_within = (made - leap) / max(@ticks - 1, 1)
    is_beyond(leap, max(least, max(slide, pace_within) + wobble_cents))
  })

  if has_leap { return true }
  if @ticks > longest_flick_ticks or @is_in_long_slide { return false }

  // A pointer isn't read once a tick, so one tick of an even slide can be twice as steep as the
  // rest.
  made > 2 * slide * @ticks + wobble_cents
}

// Less than a semitone is only a tremor, however small the drawing is.
fn is_beyond(cents: Int, limit: Int) -> Bool { cents > max(limit, cents_per_semitone) }
