// A contour is a pitch for each tick of time. Wolves sing contours, and listeners draw them.
// Pitches are whole cents above the bottom of the sky, so moving a contour up never rounds
// anything.

pub const ticks_per_second = 25
pub const cents_per_semitone = 100

// The sky, where contours are shown, is five seconds wide and two octaves tall.
pub const sky_ticks = 125
pub const sky_cents = 2400

// No screen reaches this far from the sky. Having a limit shows that no sum of pitches overflows.
pub const farthest_pitch = 1_000_000_000

// A shaky hand strays from its course by a tremor, to either side. So a line that's meant to be
// level can wobble by twice that, from its lowest to its highest.
pub const tremor_cents = 25
pub const wobble_cents = 50

// Whether a change of pitch is over a limit. A semitone or less never counts, however small the
// drawing is.
pub fn is_beyond(cents: Int, limit: Int) -> Bool { cents > max(limit, cents_per_semitone) }

// A drawing, moved to start at zero. Scoring sees only this, and calls it a line.
pub fn grounded(drawing: [Int]) -> List<Int> {
  proved require stays_within(drawing, farthest_pitch)
  claim result.size == drawing.size and stays_within(result, 2 * farthest_pitch)
  claim every tick, pitch in drawing { result[tick] == pitch - drawing[0] }
  claim never panics

  drawing.map(pitch => pitch - drawing[0])
}

pub spec fn stays_within(contour: [Int], cents: Int) -> Bool {
  every pitch in contour { -cents <= pitch <= cents }
}

// The distance in cents from the lowest pitch to the highest.
pub fn span(contour: [Int]) -> Int {
  require not contour.is_empty()
  proved require stays_within(contour, 3 * farthest_pitch)
  claim never panics
  claim every a in contour {
    every b in contour { a - b <= result }
  }

  claim any a in contour {
    any b in contour { a - b == result }
  }

  var lowest = contour[0], highest = contour[0]
  for tick, pitch in contour {
    invariant contour.has(lowest) and contour.has(highest)
    invariant every passed in contour[..tick] { lowest <= passed <= highest }

    lowest = min(lowest, pitch)
    highest = max(highest, pitch)
  }

  highest - lowest
}

expect span([300, 900, -100, 0]) == 1000
expect span([700]) == 0

// Heights and times are compared as shares of a whole, in thousandths.
pub const whole = 1000

// A line that covers less than this is nearly flat, and its wobbles shouldn't be magnified.
const least_span = 2 * cents_per_semitone

// A contour's bare shape: how far each pitch is from the first, as a share of the span.
pub fn outline(contour: [Int]) -> List<Int> {
  proved require contour.size > 0 and stays_within(contour, 3 * farthest_pitch)
  claim result.size == contour.size and stays_within(result, whole)
  claim never panics

  scale = max(span(contour), least_span)
  contour.map(pitch => (pitch - contour[0]) * whole / scale)
}

expect outline([500, 900, 100]) == [0, 500, -500]
expect outline([500, 510, 500]) == [0, 50, 0]

// The value that's `part / parts` of the way along, which may be between two ticks.
pub fn value_along(values: [Int], part: Int, parts: Int) -> Int {
  proved require values.size > 0
    and stays_within(values, whole)
    and 0 <= part <= parts
    and 0 < parts <= 100
  claim -whole <= result <= whole
  claim never panics

  position = (values.size - 1) * part
  (tick, rest) = (position / parts, position % parts)
  if rest == 0 { return values[tick] }
  values[tick] + (values[tick + 1] - values[tick]) * rest / parts
}

expect value_along([0, 100, 500], 3, 4) == 300
expect value_along([0, 100, 500], 4, 4) == 500

// Whether `cuts` marks out some pieces of a contour, one after another and each a tick or more
// long.
pub spec fn cut_in_order(cuts: [Int], pieces: Int, last_tick: Int) -> Bool {
  cuts.size == pieces + 1
    and (every cut in cuts { 0 <= cut <= last_tick })
    and every index in 0..pieces { cuts[index] < cuts[index + 1] }
}

// The same, except that the piece at `empty` has no length.
pub spec fn cut_in_order_but(cuts: [Int], pieces: Int, last_tick: Int, empty: Int?) -> Bool {
  cuts.size == pieces + 1
    and are_cuts(cuts, last_tick)
    and (if empty is some(index) { 0 <= index < pieces })
    and every index in 0..pieces { (cuts[index] == cuts[index + 1]) == (index == empty) }
}

// Whether `cuts` marks out some pieces in order, any of which may be empty.
pub spec fn are_cuts(cuts: [Int], last_tick: Int) -> Bool {
  (every cut in cuts { 0 <= cut <= last_tick })
    and every index in 0..cuts.size - 1 { cuts[index] <= cuts[index + 1] }
}

// Whether `moved` is `contour` with every pitch raised by `cents`, or lowered if that's negative.
pub spec fn is_transposed(contour: [Int], moved: [Int], cents: Int) -> Bool {
  moved.size == contour.size
    and every tick in 0..contour.size { moved[tick] == contour[tick] + cents }
}
