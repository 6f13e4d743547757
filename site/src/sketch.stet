// A sketch is the ink that the listener has put on the sky, with at most one pitch for each tick.

import ./contour { farthest_pitch, is_transposed, sky_ticks, stays_within }

// A spot may be outside the sky. Stopping it at the edge would flatten the top of a shape
// that was only drawn too high.
pub data Spot { tick: Int, pitch: Int }
  where -farthest_pitch <= tick <= farthest_pitch and -farthest_pitch <= pitch <= farthest_pitch

// Only a sky that has shrunk to nothing puts the pointer out of range.
pub fn Spot.nearest(tick: Int, pitch: Int) -> Spot {
  claim never panics
  claim if stays_within([tick, pitch], 1_000_000_000) {
    result.tick == tick and result.pitch == pitch
  }

  Spot {
    tick: tick.clamp(-farthest_pitch, farthest_pitch),
    pitch: pitch.clamp(-farthest_pitch, farthest_pitch),
  }
}

// `strokes` has the number of the stroke that inked each tick.
pub type Sketch { ink: List<Int?>, strokes: List<Int?>, latest_stroke: Int = 0 }
  claim @ink.size == sky_ticks + 1 and @strokes.size == @ink.size
  claim is_in_range(@ink)

spec fn is_in_range(ink: [Int?]) -> Bool {
  every inked in ink {
    if inked is some(pitch) { -farthest_pitch <= pitch <= farthest_pitch }
  }
}

pub fn Sketch.new() -> Sketch {
  Sketch { ink: List.filled(sky_ticks + 1, none), strokes: List.filled(sky_ticks + 1, none) }
}

pub fn Sketch.begin_stroke(edit self) { @latest_stroke += 1 }

pub fn Sketch.looks_like(self, other: Sketch) -> Bool { @ink == other.ink }

// Draws a straight line, in either direction. It replaces any ink that those ticks had.
pub fn Sketch.with_line(self, from: Spot, to: Spot) -> Sketch {
  claim never panics

  Sketch {
    ink: List.filled_by(@ink.size, tick => ink_after_line(@ink[tick], tick, from, to)),
    strokes: List.filled_by(@ink.size, tick => if is_crossed(tick, from, to) {
      some(@latest_stroke)
    } else {
      @strokes[tick]
    }),
    latest_stroke: @latest_stroke,
  }
}

fn is_crossed(tick: Int, from: Spot, to: Spot) -> Bool {
  min(from.tick, to.tick) <= tick <= max(from.tick, to.tick)
}

fn ink_after_line(ink: Int?, tick: Int, from: Spot, to: Spot) -> Int? {
  claim if result != ink and result is some(pitch) {
    min(from.pitch, to.pitch) <= pitch <= max(from.pitch, to.pitch)
  }

  claim never panics

  if tick == to.tick { return to.pitch }
  if not is_crossed(tick, from, to) { return ink }
  from.pitch + (to.pitch - from.pitch) * (tick - from.tick) / (to.tick - from.tick)
}

// The tick at which the contour starts.
pub fn Sketch.start(self) -> Int { @ink.find_where(pitch => pitch is not none) else 0 }

// The ink that's furthest to the right.
pub fn Sketch.tip(self) -> Spot? {
  tick = try @ink.find_last_where(pitch => pitch is not none)
  Spot { tick, pitch: try @ink[tick] }
}

// The ticks of the contour that the pen was lifted to reach. The pitches alone can't show that,
// since a small jump is much like one more tick of a quick slide.
pub fn Sketch.lifts(self) -> List<Int> {
  strokes = @strokes[@start()..]
  List
    .filled_by(strokes.size - 1, index => index + 1)
    .filter(tick => strokes[tick] is not none and strokes[tick] != strokes[tick - 1])
}

// The pitches from the first ink to the last. The pitch holds across a gap and then jumps, so
// lifting the pen is a way to draw a break.
pub fn Sketch.contour(self) -> List<Int> {
  claim result == held(@ink).0[..held(@ink).1]
  claim stays_within(result, farthest_pitch)
  claim never panics

  var pitches = List<Int>(), inked_size = 0
  for tick, ink in @ink {
    invariant (pitches, inked_size) == held(@ink[..tick])
    invariant stays_within(pitches, farthest_pitch)

    pitch = ink else pitches.last() else continue
    pitches.push(pitch)
    if ink is not none { inked_size = pitches.size }
  }

  pitches.truncate(inked_size)
  pitches
}

// The pitches from the first ink onward, and how many of them come before the pen's last lift, in
// a form that suits induction.
spec fn held(ink: [Int?]) -> ([Int], Int) {
  claim 0 <= result.1 <= result.0.size

  last = ink.last() else return ([], 0)
  (pitches, inked_size) = held(ink[..ink.size - 1])
  if last is some(pitch) { return (pitches + [pitch], pitches.size + 1) }
  (pitches + pitches[max(pitches.size - 1, 0)..], inked_size)
}

spec fn is_ink_transposed(ink: [Int?], moved: [Int?], cents: Int) -> Bool {
  moved.size == ink.size
    and every tick in 0..ink.size { moved[tick] == ink[tick].map(pitch => pitch + cents) }
}

// The same stroke, made higher up, leaves the same ink higher up.
pub proof fn strokes_transpose(
  low: Sketch,
  high: Sketch,
  from: Spot,
  to: Spot,
  high_from: Spot,
  high_to: Spot,
  cents: Int,
) {
  require is_ink_transposed(low.ink, high.ink, cents)
  require high_from.tick == from.tick and high_from.pitch == from.pitch + cents
  require high_to.tick == to.tick and high_to.pitch == to.pitch + cents
  claim is_ink_transposed(
    low.with_line(from, to).ink,
    high.with_line(high_from, high_to).ink,
    cents,
  )
  claim if low.strokes == high.strokes and low.latest_stroke == high.latest_stroke {
    low.with_line(from, to).strokes == high.with_line(high_from, high_to).strokes
  }
}

// The same ink, higher up, gives the same contour higher up, with the same lifts.
pub proof fn contours_transpose(low: Sketch, high: Sketch, cents: Int) {
  require is_ink_transposed(low.ink, high.ink, cents)
  claim is_transposed(low.contour(), high.contour(), cents)
  claim if low.strokes == high.strokes { low.lifts() == high.lifts() }

  held_ink_transposes(low.ink, high.ink, cents)
}

proof fn held_ink_transposes(low: [Int?], high: [Int?], cents: Int) {
  require is_ink_transposed(low, high, cents)
  claim is_transposed(held(low).0, held(high).0, cents) and held(low).1 == held(high).1

  if low.size > 0 {
    held_ink_transposes(low[..low.size - 1], high[..high.size - 1], cents)
  }
}
