// Makes up new calls. Chance proposes them, and a small proved check decides which one is used.

import random { Rng }
import ./call { Call, Kind, Move, most_moves }
import ./ear { Ear }
import ./likeness { differ_for_new_wolf, stands_out, turns }

// Every move ends on a note of one pentatonic scale, so that the wolves sound well together.
const scale: List<Int> = [3, 5, 7, 10, 12, 15, 17, 19, 22]

// After this many proposals have been refused, the next ones get another move.
const proposals_per_length = 150

// Some mixes of misses send nearly every tune off the scale, and then one search in ten finds
// nothing.
const most_searches = 20

// `waiting` is the call of a wolf that may yet join the pack. This gives none if no proposal
// passes.
pub fn fresh_call(edit rng: Rng, pack: [Call], ear: Ear, waiting: Call? = none) -> Call? {
  claim if result is some(call) {
    every other in pack { differ_for_new_wolf(call, other) }
  }

  claim if result is some(call) and waiting is some(other) { differ_for_new_wolf(call, other) }

  claim if result is some(call) and ear.weakness() is some(kind) {
    call.moves.count(move => move.kind == kind) >= 2
  }

  for _ in 0..most_searches {
    if search(edit rng, pack, ear, waiting) is some(call) { return call }
  }

  none
}

// Calls get longer as the pack grows.
fn search(edit rng: Rng, pack: [Call], ear: Ear, waiting: Call?) -> Call? {
  var known: List<Call> = copy pack
  if waiting is some(other) { known.push(other) }

  for move_count in 3 + pack.size / 2..=most_moves {
    for _ in 0..proposals_per_length {
      call = propose(edit rng, move_count, ear) else continue
      if turns(call).size < 2 { continue }
      if ear.weakness() is some(kind) and call.moves.count(move => move.kind == kind) < 2 {
        continue
      }

      if stands_out(call, known) { return call }
    }
  }

  none
}

// Gives none if the tune runs off the end of the scale.
fn propose(edit rng: Rng, move_count: Int, ear: Ear) -> Call? {
  kinds = pick_kinds(edit rng, move_count, ear)
  lengths = pick_lengths(edit rng, kinds)
  start = try rng.choice(scale)
  var moves = List<Move>(), note = start
  for index, kind in kinds {
    next = try rng.choice(scale.filter(other => can_move(kind, other - note)))
    moves.push(Move { kind, semitones: (next - note).abs(), ticks: lengths[index] })
    note = next
  }

  Call { start: u8(start), moves }
}

fn can_move(kind: Kind, semitones: Int) -> Bool {
  if kind == :hold { return semitones == 0 }
  widest = if kind.is_break { 9 } else { 12 }
  4 <= semitones * kind.direction <= widest
}

fn pick_kinds(edit rng: Rng, count: Int, ear: Ear) -> List<Kind> {
  // A kind that's always missed is six times as likely as one that never is.
  appeal = Kind.all.map(kind => 1.0 + F64(ear.percent_missed(kind)) / 20.0)
  var kinds = List<Kind>()
  for index in 0..count {
    weights =
      Kind.all.map(kind => appeal[Int(kind)] * naturalness(kind, kinds.last(), index == count - 1))
    kinds.push(Kind.all[rng.weighted(weights) else panic("a slide can follow any move")])
  }

  kinds
}

// A wolf usually swoops up into its call and trails off at the end. A break needs sound on each
// side.
fn naturalness(kind: Kind, previous: Kind?, is_last: Bool) -> F64 {
  if kind == previous { return 0.0 }
  if kind.is_break and (is_last or (previous?.is_break else true)) { return 0.0 }
  if kind == :rise and previous is none { return 6.0 }
  if kind == :fall and is_last { 3.0 } else { 1.0 }
}

// A call lasts about four seconds, and each slide or hold gets at least half of one.
fn pick_lengths(edit rng: Rng, kinds: [Kind]) -> List<Int> {
  (shortest, longest) = (13, 60)
  shares = kinds.map(kind => if kind.is_break { 0 } else { rng.between(1, 4) })
  spare = rng.between(104, 115) - shortest * shares.count(share => share > 0)
  shares.map(share => if share == 0 {
    1
  } else {
    min(shortest + spare * share / shares.sum(), longest)
  })
}
