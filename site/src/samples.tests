// Calls and ears that several files' tests share.
import random { Rng }
import ./call { Call, Kind, Move, most_moves }
import ./composer { fresh_call }
import ./contour { sky_ticks, ticks_per_second }
import ./ear { Ear, features }
import ./pup { pup_call }
import ./review { Note }
import ./verdict { Verdict }

pub fn rise(semitones: Int, ticks: Int) -> Move { Move { kind: :rise, semitones, ticks } }
pub fn fall(semitones: Int, ticks: Int) -> Move { Move { kind: :fall, semitones, ticks } }
pub fn hold(ticks: Int) -> Move { Move { kind: :hold, semitones: 0, ticks } }
pub fn break_up(semitones: Int) -> Move { Move { kind: :break_up, semitones, ticks: 1 } }
pub fn break_down(semitones: Int) -> Move { Move { kind: :break_down, semitones, ticks: 1 } }

// Its corners are (0, 700), (30, 1700), (59, 1700), (60, 1200) and (100, 500).
pub fn classic() -> Call {
  Call { start: 7, moves: [rise(10, 30), hold(29), break_down(5), fall(7, 40)] }
}

// A small break follows its steep rise.
pub fn soaring() -> Call {
  Call { start: 3, moves: [rise(12, 20), break_up(4), hold(40), fall(9, 45)] }
}

// Its one break is between two holds.
pub fn climbing() -> Call {
  Call { start: 3, moves: [rise(7, 31), hold(17), break_up(5), hold(31), rise(7, 31)] }
}

// It only covers four semitones.
pub fn shallow() -> Call {
  Call { start: 7, moves: [fall(4, 35), hold(35), rise(4, 35)] }
}

pub fn arch() -> Call {
  Call { start: 7, moves: [rise(8, 25), hold(30), fall(8, 25)] }
}

// A break down comes between its two rises.
pub fn two_rises() -> Call {
  Call { start: 10, moves: [rise(9, 48), break_down(4), rise(7, 60)] }
}

pub fn ear_after(tries: [(Move, Verdict)]) -> Ear {
  var ear = Ear()
  ear.learn(tries.map(((move, verdict)) => Note { move, verdict, drawn_cents: 0, drawn_ticks: 1 }))
  ear
}

// An ear that missed this many of its last six rises, falls, breaks up and breaks down.
pub fn ear_missing(misses: [Int]) -> Ear {
  var tries = List<(Move, Verdict)>()
  for index, move in [rise(5, 20), fall(5, 20), break_up(5), break_down(5)] {
    for turn in 0..6 {
      tries.push((move, if turn < misses[index] { :flattened } else { :caught }))
    }
  }

  ear_after(tries)
}

pub fn call_for(seed: Int, known: [Call], ear: Ear) -> Call {
  var rng = random.new(seed)
  fresh_call(edit rng, known, ear) else panic("no call was found")
}

pub fn pack_of_calls(seed: Int, ear: Ear) -> List<Call> {
  var calls = List<Call>()
  for index in 0..8 { calls.push(call_for(seed * 8 + index, calls, ear)) }
  calls
}

pub fn wolf_or_pup(edit rng: Rng) -> Call {
  if rng.below(2) == 0 {
    return call_for(rng.below(1 << 30), [], ear_missing([0, 0, 2, 2]))
  }

  pup_call(edit rng, features[rng.below(4)], rng.between(3, 9), [])
}

// Any call that can be sung, leaning toward the smallest, largest and quickest moves.
pub fn any_call(edit rng: Rng) -> Call {
  loop {
    var moves = List<Move>()
    for _ in 0..rng.between(2, most_moves) {
      kinds = Kind.all.filter(kind => kind != moves.last()?.kind)
      kind = kinds[rng.below(kinds.size)]
      moves.push(Move {
        kind,
        semitones: if kind == :hold { 0 } else { rng.between(0, 15).clamp(3, 12) },
        ticks: if kind.is_break { 1 } else { max(10, rng.between(0, [25, 70][rng.below(2)])) },
      })
    }

    if ticks_per_second <= moves.sum(move => move.ticks) <= sky_ticks {
      return Call { start: 3, moves }
    }
  }
}

// The indexes of a call's rises, falls and breaks.
pub fn turns_of(call: Call) -> List<Int> {
  List.filled_by(call.moves.size, index => index).filter(index => call.moves[index].kind != :hold)
}

pub fn slides_of(call: Call) -> List<Int> {
  List
    .filled_by(call.moves.size, index => index)
    .filter(index => call.moves[index].kind is :rise | :fall)
}

pub fn has_breaks_together(moves: [Move]) -> Bool {
  any index in 1..moves.size {
    moves[index - 1].kind.is_break and moves[index].kind.is_break
  }
}
