// Calls and drawings that several files' tests share.
import ./call { Call, Move }
import ./ear { Ear }
import ./review { Note }
import ./verdict { Verdict }

pub fn rise(semitones: Int, ticks: Int) -> Move { Move { kind: :rise, semitones, ticks } }
pub fn fall(semitones: Int, ticks: Int) -> Move { Move { kind: :fall, semitones, ticks } }
pub fn hold(ticks: Int) -> Move { Move { kind: :hold, semitones: 0, ticks } }
pub fn break_up(semitones: Int) -> Move { Move { kind: :break_up, semitones, ticks: 1 } }
pub fn break_down(semitones: Int) -> Move { Move { kind: :break_down, semitones, ticks: 1 } }

// Its corners are (0, 700), (30, 1700), (59, 1700), (60, 1200) and (100, 500).
pub fn classic() -> Call {
  Call { start: 7, moves: [rise(10, 30), hold(29), break_down(5), fall(7, 40)] }
}

// A small break follows its steep rise.
pub fn soaring() -> Call {
  Call { start: 3, moves: [rise(12, 20), break_up(4), hold(40), fall(9, 45)] }
}

// A drawing made of straight lines between corners, each of which is a tick and a pitch.
pub fn through(corners: [(Int, Int)]) -> List<Int> {
  var pitches: List<Int> = [corners[0].1]
  for index in 1..corners.size {
    ((start, from), (end, to)) = (corners[index - 1], corners[index])
    for tick in 1..=end - start { pitches.push(from + (to - from) * tick / (end - start)) }
  }

  pitches
}

pub fn ear_after(tries: [(Move, Verdict)]) -> Ear {
  var ear = Ear()
  ear.learn(tries.map(((move, verdict)) => Note { move, verdict, drawn_cents: 0, drawn_ticks: 1 }))
  ear
}
