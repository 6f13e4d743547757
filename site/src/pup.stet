// Makes up a pup's call, which is one move to practise between two others. As with a wolf's, chance
// proposes it and a check decides.

import random { Rng }
import ./call { Call, Kind, Move }
import ./contour { sky_cents, ticks_per_second }

// Three moves in two to three seconds, within the sky, of which the outer two aren't breaks.
pub fn is_pup_call(call: Call) -> Bool {
  pitches = call.contour()
  call.moves.size == 3
    and not call.moves[0].kind.is_break
    and not call.moves[2].kind.is_break
    and 2 * ticks_per_second <= pitches.size - 1 <= 3 * ticks_per_second
    and pitches.all(pitch => 0 <= pitch <= sky_cents)
}

// Two calls would sound much the same if they only differed in height or pace.
pub fn have_other_moves(a: Call, b: Call) -> Bool {
  a.moves.map(move => (move.kind, move.semitones))
    != b.moves.map(move => (move.kind, move.semitones))
}

pub fn have_other_ends(a: Call, b: Call) -> Bool {
  a.moves.first()?.kind != b.moves.first()?.kind or a.moves.last()?.kind != b.moves.last()?.kind
}

// `earlier` has the calls of the lesson so far. They can only rule out a few of the choices, so
// this seldom takes more than two or three proposals.
pub fn pup_call(edit rng: Rng, middle: Kind, semitones: Int, earlier: [Call]) -> Call {
  require middle != :hold and 3 <= semitones <= 9
  claim is_pup_call(result)
  claim result.moves[1].kind == middle and result.moves[1].semitones == semitones
  claim every other in earlier { have_other_moves(result, other) }
  claim if earlier.last() is some(last) { have_other_ends(result, last) }

  loop {
    call = propose(edit rng, middle, semitones)
    if earlier.last() is some(last) and not have_other_ends(call, last) { continue }
    if is_pup_call(call) and earlier.all(other => have_other_moves(call, other)) { return call }
  }
}

fn propose(edit rng: Rng, middle: Kind, semitones: Int) -> Call {
  // A break takes no time, which leaves more for the moves beside it.
  (shortest, longest) = if middle.is_break { (25, 37) } else { (17, 25) }
  first = outer_move(edit rng, middle, rng.between(shortest, longest))
  last = outer_move(edit rng, middle, rng.between(shortest, longest))
  ticks = if middle.is_break { 1 } else { rng.between(shortest, longest) }
  moves: List<Move> = [first, Move { kind: middle, semitones, ticks }, last]
  Call { start: any_start(edit rng, moves), moves }
}

fn outer_move(edit rng: Rng, middle: Kind, ticks: Int) -> Move {
  kind = rng.choice(Kind.all.filter(other => not other.is_break and other != middle))
    else panic("a hold can be beside any middle move")
  Move { kind, semitones: if kind == :hold { 0 } else { rng.between(4, 6) }, ticks }
}

// Any note from which these moves stay a semitone clear of the sky's edges.
fn any_start(edit rng: Rng, moves: [Move]) -> u8 {
  var note = 0, lowest = 0, highest = 0
  for move in moves {
    note += move.kind.direction * move.semitones
    lowest = min(lowest, note)
    highest = max(highest, note)
  }

  u8(rng.between(1 - lowest, 23 - highest))
}
