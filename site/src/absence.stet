// Tells a move that's been left out from one that's only small, smoothed or reversed. The cost of a
// fit can't, since a line that lacks a move has one size fewer to get wrong.

import ./call { Call }
import ./contour { are_cuts, cents_per_semitone, farthest_pitch, stays_within }

// Whether there's no sign of one move in a line that's been cut into pieces for the others.
pub fn is_absent(call: Call, line: [Int], cuts: [Int], absent: Int) -> Bool {
  proved require stays_within(line, 2 * farthest_pitch) and 0 <= absent < call.moves.size
  proved require cuts.size == call.moves.size + 1 and are_cuts(cuts, line.size - 1)
  claim never panics

  leeway = max(call.moves[absent].semitones * cents_per_semitone / 4, cents_per_semitone)
  are_others_even = every index, move in call.moves {
    move.kind.is_break or is_even(line[cuts[index]..=cuts[index + 1]], move.kind == :hold, leeway)
  }

  are_others_even
    and not is_swallowed(call, line, cuts, absent, direction: 1)
    and not is_swallowed(call, line, cuts, absent, direction: -1)
}

// Whether a hold stays level, or a slide neither turns back nor doubles its pace, by more than
// `leeway` cents.
fn is_even(piece: [Int], is_hold: Bool, leeway: Int) -> Bool {
  proved require piece.size > 0 and stays_within(piece, 2 * farthest_pitch) and 0 <= leeway <= 300
  claim never panics

  ticks = piece.size - 1
  pace = if is_hold { 0 } else { (piece[ticks] - piece[0]) / max(ticks, 1) }
  every to in 1..=ticks {
    every from in 0..to {
      at_even_pace = pace * (to - from)
      (piece[to] - piece[from] - at_even_pace).abs() <= at_even_pace.abs() + leeway
    }
  }
}

// The other moves may be too few to show the scale of a drawing, so it's as if this many more
// semitones had been drawn true to size.
const semitones_taken_as_true = 4

// Whether the moves beside this one that go in `direction` have grown by two fifths of its height
// or more, at the scale of the rest.
fn is_swallowed(call: Call, line: [Int], cuts: [Int], absent: Int, direction: Int) -> Bool {
  proved require stays_within(line, 2 * farthest_pitch) and 0 <= absent < call.moves.size
  proved require cuts.size == call.moves.size + 1 and are_cuts(cuts, line.size - 1)
  claim never panics

  var cents_beside = 0, semitones_beside = 0
  var cents = semitones_taken_as_true * cents_per_semitone, semitones = semitones_taken_as_true
  for index, move in call.moves {
    invariant 0 <= cents_beside <= 4 * farthest_pitch * index
      and 0 <= semitones_beside <= 12 * index
    invariant 0 <= cents <= 4 * farthest_pitch * (index + 1) and 0 <= semitones <= 12 * (index + 1)

    if index == absent { continue }
    drawn = (line[cuts[index + 1]] - line[cuts[index]]).abs()
    if (index - absent).abs() == 1 and move.kind.direction == direction {
      cents_beside += drawn
      semitones_beside += move.semitones
    } else {
      cents += drawn
      semitones += move.semitones
    }
  }

  5 * cents_beside * semitones >= (5 * semitones_beside + 2 * call.moves[absent].semitones) * cents
}
