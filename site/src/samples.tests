// Calls and drawings that several files' tests share.
import random { Rng }
import ./attempt { Attempt }
import ./call { Call, Kind, Move, most_moves }
import ./composer { fresh_call }
import ./contour { sky_ticks, ticks_per_second }
import ./ear { Ear, features }
import ./night { Wolf }
import ./pup { pup_call }
import ./review { Note, Review }
import ./sketch { Sketch, Spot }
import ./verdict { Verdict }

pub fn rise(semitones: Int, ticks: Int) -> Move { Move { kind: :rise, semitones, ticks } }
pub fn fall(semitones: Int, ticks: Int) -> Move { Move { kind: :fall, semitones, ticks } }
pub fn hold(ticks: Int) -> Move { Move { kind: :hold, semitones: 0, ticks } }
pub fn break_up(semitones: Int) -> Move { Move { kind: :break_up, semitones, ticks: 1 } }
pub fn break_down(semitones: Int) -> Move { Move { kind: :break_down, semitones, ticks: 1 } }

// Its corners are (0, 700), (30, 1700), (59, 1700), (60, 1200) and (100, 500).
pub fn classic() -> Call {
  Call { start: 7, moves: [rise(10, 30), hold(29), break_down(5), fall(7, 40)] }
}

// A small break follows its steep rise.
pub fn soaring() -> Call {
  Call { start: 3, moves: [rise(12, 20), break_up(4), hold(40), fall(9, 45)] }
}

// Its one break is between two holds.
pub fn climbing() -> Call {
  Call { start: 3, moves: [rise(7, 31), hold(17), break_up(5), hold(31), rise(7, 31)] }
}

// It only covers four semitones.
pub fn shallow() -> Call {
  Call { start: 7, moves: [fall(4, 35), hold(35), rise(4, 35)] }
}

pub fn arch() -> Call {
  Call { start: 7, moves: [rise(8, 25), hold(30), fall(8, 25)] }
}

// A break down comes between its two rises.
pub fn two_rises() -> Call {
  Call { start: 10, moves: [rise(9, 48), break_down(4), rise(7, 60)] }
}

// A drawing made of straight lines between corners, each of which is a tick and a pitch.
pub fn through(corners: [(Int, Int)]) -> List<Int> {
  var pitches: List<Int> = [corners[0].1]
  for index in 1..corners.size {
    ((start, from), (end, to)) = (corners[index - 1], corners[index])
    for tick in 1..=end - start { pitches.push(from + (to - from) * tick / (end - start)) }
  }

  pitches
}

// The same, but in arcs that have gone this percentage of the way at half time.
pub fn arcs_through(corners: [(Int, Int)], percent: Int) -> List<Int> {
  var pitches = through(corners)
  for index in 1..corners.size {
    ((start, from), (end, to)) = (corners[index - 1], corners[index])
    for tick in start..end {
      (gone, left, ticks) = (tick - start, end - tick, end - start)
      pitches[tick - corners[0].0] =
        from + (to - from) * gone * (25 * ticks + (percent - 50) * left) / (25 * ticks * ticks)
    }
  }

  pitches
}

// The ticks and pitches at which a call's moves begin and end.
pub fn corners_of_call(call: Call) -> List<(Int, Int)> {
  sung = call.contour()
  call.joints().map(tick => (tick, sung[tick]))
}

// The pitches that a wolf sings, and the same corners joined by straight lines.
pub fn curved_and_straight(call: Call) -> List<List<Int>> {
  [call.contour(), through(corners_of_call(call))]
}

// Inks every tick of a line but for those in `gaps`, which the pen is lifted over. It's lifted to
// reach those in `lifts` too.
pub fn traced(pitches: [Int], gaps: [Int], lifts: [Int] = []) -> Sketch {
  var ink = Sketch()
  for tick, pitch in pitches {
    if gaps.has(tick) or lifts.has(tick) { ink.begin_stroke() }
    if not gaps.has(tick) {
      ink = ink.with_line(Spot { tick, pitch }, Spot { tick, pitch })
    }
  }

  ink
}

// The ticks to skip so that the pen only touches down once after each `gap` ticks of a hold.
pub fn gaps_in_holds(pitches: [Int], gap: Int) -> List<Int> {
  var gaps = List<Int>(), skipped = 0
  for tick in 1..pitches.size - 1 {
    is_skipped = skipped < gap and pitches[tick - 1] == pitches[tick] == pitches[tick + 1]
    skipped = if is_skipped { skipped + 1 } else { 0 }
    if is_skipped { gaps.push(tick) }
  }

  gaps
}

// The line with the pen in the air for `gap` ticks before each break, and the ticks that it skips.
pub fn with_late_landings(pitches: [Int], gap: Int) -> (List<Int>, List<Int>) {
  var line: List<Int> = [pitches[0]], gaps = List<Int>()
  for tick in 1..pitches.size {
    if (pitches[tick] - pitches[tick - 1]).abs() >= 300 {
      gaps.extend(List.filled_by(gap, index => line.size + index))
      line.grow_by(gap, pitches[tick - 1])
    }

    line.push(pitches[tick])
  }

  (line, gaps)
}

pub fn attempt_at(call: Call, ink: Sketch, known: [Call] = []) -> Attempt {
  pack = known.map(song => Wolf { name: "Moss", call: song })
  Attempt.of(Wolf { name: "Tarn", call }, ink, pack) else panic("the line is too short")
}

pub fn ear_after(tries: [(Move, Verdict)]) -> Ear {
  var ear = Ear()
  ear.learn(tries.map(((move, verdict)) => Note { move, verdict, drawn_cents: 0, drawn_ticks: 1 }))
  ear
}

// An ear that missed this many of its last six rises, falls, breaks up and breaks down.
pub fn ear_missing(misses: [Int]) -> Ear {
  var tries = List<(Move, Verdict)>()
  for index, move in [rise(5, 20), fall(5, 20), break_up(5), break_down(5)] {
    for turn in 0..6 {
      tries.push((move, if turn < misses[index] { :flattened } else { :caught }))
    }
  }

  ear_after(tries)
}

pub fn call_for(seed: Int, known: [Call], ear: Ear) -> Call {
  var rng = random.new(seed)
  fresh_call(edit rng, known, ear) else panic("no call was found")
}

pub fn pack_of_calls(seed: Int, ear: Ear) -> List<Call> {
  var calls = List<Call>()
  for index in 0..8 { calls.push(call_for(seed * 8 + index, calls, ear)) }
  calls
}

pub fn wolf_or_pup(edit rng: Rng) -> Call {
  if rng.below(2) == 0 {
    return call_for(rng.below(1 << 30), [], ear_missing([0, 0, 2, 2]))
  }

  pup_call(edit rng, features[rng.below(4)], rng.between(3, 9), [])
}

// The corners of a line that has every move, with each size and length wrong by up to half.
pub fn rough_corners(call: Call, edit rng: Rng) -> List<(Int, Int)> {
  var corners: List<(Int, Int)> = [(0, 0)]
  for index, move in call.moves {
    (tick, pitch) = corners[index]
    ticks = max(move.ticks * rng.between(50, 150) / 100, 1)
    cents = move.kind.direction * move.semitones * rng.between(50, 150)
    corners.push((tick + ticks, pitch + cents))
  }

  corners
}

// Any call that can be sung, leaning toward the smallest, largest and quickest moves.
pub fn any_call(edit rng: Rng) -> Call {
  loop {
    var moves = List<Move>()
    for _ in 0..rng.between(2, most_moves) {
      kinds = Kind.all.filter(kind => kind != moves.last()?.kind)
      kind = kinds[rng.below(kinds.size)]
      moves.push(Move {
        kind,
        semitones: if kind == :hold { 0 } else { rng.between(0, 15).clamp(3, 12) },
        ticks: if kind.is_break { 1 } else { max(10, rng.between(0, [25, 70][rng.below(2)])) },
      })
    }

    if ticks_per_second <= moves.sum(move => move.ticks) <= sky_ticks {
      return Call { start: 3, moves }
    }
  }
}

// The indexes of a call's rises, falls and breaks.
pub fn turns_of(call: Call) -> List<Int> {
  List.filled_by(call.moves.size, index => index).filter(index => call.moves[index].kind != :hold)
}

pub fn slides_of(call: Call) -> List<Int> {
  List
    .filled_by(call.moves.size, index => index)
    .filter(index => call.moves[index].kind is :rise | :fall)
}

// Whether one move is flattened, and all the others are ticked.
pub fn blames_only(review: Review, missed: Int) -> Bool {
  every index, note in review.notes {
    note.verdict == if index == missed { :flattened } else { :caught }
  }
}

// Draws straight from corner to corner with a tremor, and gets each move's size and length wrong by
// up to a fifth. The move at `reversed` goes the wrong way, the one at `level` goes no more than a
// semitone either way, and the one at `left_out` isn't drawn.
pub fn drawn_by_hand(
  call: Call,
  seed: Int,
  reversed: Int? = none,
  level: Int? = none,
  left_out: Int? = none,
) -> List<Int> {
  var rng = random.new(seed), corners: List<(Int, Int)> = [(0, 0)]
  for index, move in call.moves {
    if index == left_out { continue }
    (tick, pitch) = corners[corners.size - 1]
    ticks = if move.kind.is_break {
      rng.between(1, 4)
    } else {
      move.ticks * rng.between(80, 120) / 100
    }

    cents = if index == level {
      rng.between(-100, 100)
    } else {
      move.kind.direction * move.semitones * rng.between(80, 120)
    }

    corners.push((tick + ticks, if index == reversed { pitch - cents } else { pitch + cents }))
  }

  through(corners).map(pitch => pitch + rng.between(-15, 15))
}
