// Ways to draw a call, and to read its review, that several files' tests share.
import random { Rng }
import ./attempt { Attempt }
import ./call { Call, Move }
import ./night { Wolf }
import ./review { Review }
import ./reviewer { review_line }
import ./sketch { Sketch, Spot }
import ./verdict { Verdict }

// A drawing made of straight lines between corners, each of which is a tick and a pitch.
pub fn through(corners: [(Int, Int)]) -> List<Int> {
  var pitches: List<Int> = [corners[0].1]
  for index in 1..corners.size {
    ((start, from), (end, to)) = (corners[index - 1], corners[index])
    for tick in 1..=end - start { pitches.push(from + (to - from) * tick / (end - start)) }
  }

  pitches
}

// The same, but in arcs that have gone this percentage of the way at half time.
pub fn arcs_through(corners: [(Int, Int)], percent: Int) -> List<Int> {
  var pitches = through(corners)
  for index in 1..corners.size {
    ((start, from), (end, to)) = (corners[index - 1], corners[index])
    for tick in start..end {
      (gone, left, ticks) = (tick - start, end - tick, end - start)
      pitches[tick - corners[0].0] =
        from + (to - from) * gone * (25 * ticks + (percent - 50) * left) / (25 * ticks * ticks)
    }
  }

  pitches
}

// The ticks and pitches at which a call's moves begin and end.
pub fn corners_of_call(call: Call) -> List<(Int, Int)> {
  sung = call.contour()
  call.joints().map(tick => (tick, sung[tick]))
}

// The pitches that a wolf sings, and the same corners joined by straight lines.
pub fn curved_and_straight(call: Call) -> List<List<Int>> {
  [call.contour(), through(corners_of_call(call))]
}

// The corners of a drawing of a call. `draw` gives the ticks and cents that the move at each index
// is drawn with, or none to leave it out.
pub fn corners_drawn(call: Call, draw: fn(Int, Move) -> (Int, Int)?) -> List<(Int, Int)> {
  var corners: List<(Int, Int)> = [(0, 0)]
  for index, move in call.moves {
    (ticks, cents) = draw(index, move) else continue
    (tick, pitch) = corners[corners.size - 1]
    corners.push((tick + ticks, pitch + cents))
  }

  corners
}

// How far a move goes up or down, at this percentage of its size.
pub fn cents_in(move: Move, percent: Int = 100) -> Int {
  move.kind.direction * move.semitones * percent
}

// The corners of a line that has every move, with each size and length wrong by up to half.
pub fn rough_corners(call: Call, edit rng: Rng) -> List<(Int, Int)> {
  corners_drawn(call, (_, move) => {
    ticks = max(move.ticks * rng.between(50, 150) / 100, 1)
    (ticks, cents_in(move, percent: rng.between(50, 150)))
  })
}

// Draws straight from corner to corner with a tremor, and gets each move's size and length wrong by
// up to a fifth. The move at `reversed` goes the wrong way, the one at `level` goes no more than a
// semitone either way, and the one at `left_out` isn't drawn.
pub fn drawn_by_hand(
  call: Call,
  seed: Int,
  reversed: Int? = none,
  level: Int? = none,
  left_out: Int? = none,
) -> List<Int> {
  var rng = random.new(seed)
  corners = corners_drawn(call, (index, move) => {
    if index == left_out { return none }
    ticks = if move.kind.is_break {
      rng.between(1, 4)
    } else {
      move.ticks * rng.between(80, 120) / 100
    }

    if index == level { return (ticks, rng.between(-100, 100)) }
    cents = cents_in(move, percent: rng.between(80, 120))
    (ticks, if index == reversed { -cents } else { cents })
  })

  through(corners).map(pitch => pitch + rng.between(-15, 15))
}

// The same corners, with one move at this percentage of its height. So 0 makes it level, and -100
// reverses it.
pub fn with_move_scaled(corners: [(Int, Int)], index: Int, percent: Int) -> List<(Int, Int)> {
  extra = (corners[index + 1].1 - corners[index].1) * (percent - 100) / 100
  corners[..=index] + corners[index + 1..].map(((tick, pitch)) => (tick, pitch + extra))
}

// The same for a line that has a pitch for each tick of a call, and keeps its curves.
pub fn line_with_move_scaled(call: Call, pitches: [Int], index: Int, percent: Int) -> List<Int> {
  joints = call.joints()
  var line: List<Int> = [pitches[0]]
  for tick in 1..pitches.size {
    step = pitches[tick] - pitches[tick - 1]
    is_in_move = joints[index] < tick <= joints[index + 1]
    line.push(line[tick - 1] + if is_in_move { step * percent / 100 } else { step })
  }

  line
}

// Inks every tick of a line but for those in `gaps`, which the pen is lifted over. It's lifted to
// reach those in `lifts` too.
pub fn traced(pitches: [Int], gaps: [Int], lifts: [Int] = []) -> Sketch {
  var ink = Sketch()
  for tick, pitch in pitches {
    if gaps.has(tick) or lifts.has(tick) { ink.begin_stroke() }
    if not gaps.has(tick) {
      ink = ink.with_line(Spot { tick, pitch }, Spot { tick, pitch })
    }
  }

  ink
}

// The ticks to skip so that the pen only touches down once after each `gap` ticks of a hold.
pub fn gaps_in_holds(pitches: [Int], gap: Int) -> List<Int> {
  var gaps = List<Int>(), skipped = 0
  for tick in 1..pitches.size - 1 {
    is_skipped = skipped < gap and pitches[tick - 1] == pitches[tick] == pitches[tick + 1]
    skipped = if is_skipped { skipped + 1 } else { 0 }
    if is_skipped { gaps.push(tick) }
  }

  gaps
}

// The line with the pen in the air for `gap` ticks before each break, and the ticks that it skips.
pub fn with_late_landings(pitches: [Int], gap: Int) -> (List<Int>, List<Int>) {
  var line: List<Int> = [pitches[0]], gaps = List<Int>()
  for tick in 1..pitches.size {
    if (pitches[tick] - pitches[tick - 1]).abs() >= 300 {
      gaps.extend(List.filled_by(gap, index => line.size + index))
      line.grow_by(gap, pitches[tick - 1])
    }

    line.push(pitches[tick])
  }

  (line, gaps)
}

pub fn attempt_at(call: Call, ink: Sketch, known: [Call] = []) -> Attempt {
  pack = known.map(song => Wolf { name: "Moss", call: song })
  Attempt.of(Wolf { name: "Tarn", call }, ink, pack) else panic("the line is too short")
}

pub fn verdicts(call: Call, corners: [(Int, Int)], lifts: [Int] = []) -> List<Verdict> {
  review_line(call, through(corners), lifts: lifts).notes.map(note => note.verdict)
}

// Whether one move has this verdict, and all the others are ticked. It doesn't use `marks_only`, by
// which the review chooses its fit.
pub fn blames_only(review: Review, missed: Int, verdict: Verdict = :flattened) -> Bool {
  every index, note in review.notes {
    note.verdict == if index == missed { verdict } else { :caught }
  }
}
