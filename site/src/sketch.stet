// A sketch is the ink that the listener has put on the sky, with at most one pitch for each tick.

import ./contour { farthest_pitch, is_transposed, sky_ticks, stays_within }

// A spot may be outside the sky. Stopping it at the edge would flatten the top of a shape
// that was only drawn too high.
pub data Spot { tick: Int, pitch: Int }
  where -farthest_pitch <= tick <= farthest_pitch and -farthest_pitch <= pitch <= farthest_pitch

// Only a sky that has shrunk to nothing puts the pointer out of range.
pub fn Spot.nearest(tick: Int, pitch: Int) -> Spot {
  claim never panics
  claim if stays_within([tick, pitch], 1_000_000_000) {
    result.tick == tick and result.pitch == pitch
  }

  Spot {
    tick: tick.clamp(-farthest_pitch, farthest_pitch),
    pitch: pitch.clamp(-farthest_pitch, farthest_pitch),
  }
}

type Mark = pen_down | line(Spot, Spot)

// `strokes` has the number of the stroke that inked each tick. `marks` is all that the pen did to
// make this sketch, which only proofs can see.
pub type Sketch {
  ink: List<Int?>,
  strokes: List<Int?>,
  latest_stroke: Int = 0,
  marks: ProofOnly<List<Mark>> = proof_only([]),
}
  claim @ink.size == sky_ticks + 1 and @strokes.size == @ink.size
  claim is_in_range(@ink)

  // Nothing but its marks decides what a sketch holds.
  claim @latest_stroke == strokes_in(@marks)
  claim every tick in 0..=sky_ticks {
    @ink[tick] == ink_at(@marks, tick) and @strokes[tick] == stroke_at(@marks, tick)
  }

spec fn strokes_in(marks: [Mark]) -> Int { marks.count(mark => mark is :pen_down) }

spec fn ink_at(marks: [Mark], tick: Int) -> Int? {
  last = marks.last() else return none
  earlier = ink_at(marks[..marks.size - 1], tick)
  if last is :line(from, to) { ink_after_line(earlier, tick, from, to) } else { earlier }
}

spec fn stroke_at(marks: [Mark], tick: Int) -> Int? {
  last = marks.last() else return none
  if last is :line(from, to) and is_crossed(tick, from, to) { return strokes_in(marks) }
  stroke_at(marks[..marks.size - 1], tick)
}

spec fn is_in_range(ink: [Int?]) -> Bool {
  every inked in ink {
    if inked is some(pitch) { -farthest_pitch <= pitch <= farthest_pitch }
  }
}

pub fn Sketch.new() -> Sketch {
  claim result.marks == []

  Sketch { ink: List.filled(sky_ticks + 1, none), strokes: List.filled(sky_ticks + 1, none) }
}

pub fn Sketch.begin_stroke(edit self) {
  claim @marks == old @marks + [:pen_down]

  @latest_stroke += 1
  @marks = proof_only(@marks + [:pen_down])
}

pub fn Sketch.looks_like(self, other: Sketch) -> Bool { @ink == other.ink }

// Draws a straight line, in either direction. It replaces any ink that those ticks had.
pub fn Sketch.with_line(self, from: Spot, to: Spot) -> Sketch {
  claim result.marks == @marks + [:line(from, to)]
  claim never panics

  Sketch {
    ink: List.filled_by(@ink.size, tick => ink_after_line(@ink[tick], tick, from, to)),
    strokes: List.filled_by(@ink.size, tick => if is_crossed(tick, from, to) {
      some(@latest_stroke)
    } else {
      @strokes[tick]
    }),
    latest_stroke: @latest_stroke,
    marks: proof_only(@marks + [:line(from, to)]),
  }
}

fn is_crossed(tick: Int, from: Spot, to: Spot) -> Bool {
  min(from.tick, to.tick) <= tick <= max(from.tick, to.tick)
}

fn ink_after_line(ink: Int?, tick: Int, from: Spot, to: Spot) -> Int? {
  claim if result != ink and result is some(pitch) {
    min(from.pitch, to.pitch) <= pitch <= max(from.pitch, to.pitch)
  }

  claim never panics

  if tick == to.tick { return to.pitch }
  if not is_crossed(tick, from, to) { return ink }
  from.pitch + (to.pitch - from.pitch) * (tick - from.tick) / (to.tick - from.tick)
}

// The tick at which the contour starts.
pub fn Sketch.start(self) -> Int { @ink.find_where(pitch => pitch is not none) else 0 }

// The ink that's furthest to the right.
pub fn Sketch.tip(self) -> Spot? {
  tick = try @ink.find_last_where(pitch => pitch is not none)
  Spot { tick, pitch: try @ink[tick] }
}

// Where a contour's strokes meet, which its pitches can't show. Each is a list of its ticks.
pub data Seams { lifts: List<Int>, gaps: List<Int>, brief_gaps: List<Int> }

pub fn Sketch.seams(self) -> Seams {
  Seams { lifts: @lifts(), gaps: @gaps(), brief_gaps: @brief_gaps() }
}

// The ticks of the contour that the pen was lifted to reach. The pitches alone can't show that,
// since a small break is much like one more tick of a quick slide.
fn Sketch.lifts(self) -> List<Int> {
  strokes = @strokes[@start()..]
  List
    .filled_by(strokes.size - 1, index => index + 1)
    .filter(tick => strokes[tick] is not none and strokes[tick] != strokes[tick - 1])
}

// The ticks of the contour that have no ink, and any after its end.
pub fn Sketch.gaps(self) -> List<Int> {
  claim never panics

  strokes = @strokes[@start()..]
  List.filled_by(strokes.size, tick => tick).filter(tick => strokes[tick] is none)
}

// This is just under half a second, which is the briefest hold that a wolf sings.
const longest_brief_gap = 12

// The ticks of the contour that have no ink, where that's only for a moment.
fn Sketch.brief_gaps(self) -> List<Int> {
  claim never panics

  strokes = @strokes[@start()..]
  List.filled_by(strokes.size, tick => tick).filter(tick => is_in_brief_gap(strokes, tick))
}

fn is_in_brief_gap(strokes: [Int?], tick: Int) -> Bool {
  if strokes[tick] is not none { return false }
  last_inked = strokes[..tick].find_last_where(stroke => stroke is not none) else return false
  gap = strokes[last_inked + 1..].find_where(stroke => stroke is not none) else return false
  gap <= longest_brief_gap
}

// The pitches from the first ink to the last. The pitch holds across a gap and then jumps, so
// lifting the pen is a way to draw a break.
pub fn Sketch.contour(self) -> List<Int> {
  claim result == held(@ink).0[..held(@ink).1]
  claim stays_within(result, farthest_pitch)
  claim never panics

  var pitches = List<Int>(), inked_size = 0
  for tick, ink in @ink {
    invariant (pitches, inked_size) == held(@ink[..tick])
    invariant stays_within(pitches, farthest_pitch)

    pitch = ink else pitches.last() else continue
    pitches.push(pitch)
    if ink is not none { inked_size = pitches.size }
  }

  pitches.truncate(inked_size)
  pitches
}

// The pitches from the first ink onward, and how many of them come before the pen's last lift, in
// a form that suits induction.
spec fn held(ink: [Int?]) -> ([Int], Int) {
  claim 0 <= result.1 <= result.0.size

  last = ink.last() else return ([], 0)
  (pitches, inked_size) = held(ink[..ink.size - 1])
  if last is some(pitch) { return (pitches + [pitch], pitches.size + 1) }
  (pitches + pitches[max(pitches.size - 1, 0)..], inked_size)
}

spec fn is_ink_transposed(ink: [Int?], moved: [Int?], cents: Int) -> Bool {
  moved.size == ink.size
    and every tick in 0..ink.size { moved[tick] == ink[tick].map(pitch => pitch + cents) }
}

// Whether the pen did just the same things in `high`, but `cents` higher up, or lower if that's
// negative.
pub spec fn is_drawn_higher(low: Sketch, high: Sketch, cents: Int) -> Bool {
  are_marks_raised(low.marks, high.marks, cents)
}

spec fn are_marks_raised(low: [Mark], high: [Mark], cents: Int) -> Bool {
  low.size == high.size and every index, mark in low {
    match (mark, high[index]) {
      (:pen_down, :pen_down) => true
      (:line(from, to), :line(high_from, high_to)) =>
        is_raised(from, high_from, cents) and is_raised(to, high_to, cents)
      else => false
    }
  }
}

spec fn is_raised(spot: Spot, high: Spot, cents: Int) -> Bool {
  high.tick == spot.tick and high.pitch == spot.pitch + cents
}

// The same strokes, made higher up, give the same contour higher up, with the same seams.
pub proof fn contours_transpose(low: Sketch, high: Sketch, cents: Int) {
  require is_drawn_higher(low, high, cents)
  claim is_transposed(low.contour(), high.contour(), cents)
  claim low.seams() == high.seams()

  prove every tick in 0..=sky_ticks {
    high.ink[tick] == low.ink[tick].map(pitch => pitch + cents)
      and high.strokes[tick] == low.strokes[tick]
  } by {
    marks_transpose(low.marks, high.marks, cents, tick)
  }

  held_ink_transposes(low.ink, high.ink, cents)
}

proof fn marks_transpose(low: [Mark], high: [Mark], cents: Int, tick: Int) {
  require are_marks_raised(low, high, cents) and 0 <= tick <= sky_ticks
  claim match (ink_at(low, tick), ink_at(high, tick)) {
    (some(pitch), some(higher)) => higher == pitch + cents
    (none, none) => true
    else => false
  }

  claim stroke_at(high, tick) == stroke_at(low, tick) and strokes_in(high) == strokes_in(low)

  if low.size > 0 {
    marks_transpose(low[..low.size - 1], high[..high.size - 1], cents, tick)
  }
}

proof fn held_ink_transposes(low: [Int?], high: [Int?], cents: Int) {
  require is_ink_transposed(low, high, cents)
  claim is_transposed(held(low).0, held(high).0, cents) and held(low).1 == held(high).1

  if low.size > 0 {
    held_ink_transposes(low[..low.size - 1], high[..high.size - 1], cents)
  }
}
