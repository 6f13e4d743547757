// A contour is a pitch for each tick of time. Wolves sing contours, and listeners draw them.
// Pitches are whole cents above the bottom of the sky, so moving a contour up never rounds
// anything.

pub const ticks_per_second = 25
pub const cents_per_semitone = 100

// The sky, where contours are shown, is five seconds wide and two octaves tall.
pub const sky_ticks = 125
pub const sky_cents = 2400

// The distance in cents from the lowest pitch to the highest.
pub fn span(contour: [Int]) -> Int {
  require not contour.is_empty()

  var lowest = contour[0], highest = contour[0]
  for pitch in contour {
    lowest = min(lowest, pitch)
    highest = max(highest, pitch)
  }

  highest - lowest
}

expect span([300, 900, -100, 0]) == 1000
expect span([700]) == 0

// Whether `moved` is `contour` with every pitch raised by `cents`, or lowered if that's negative.
pub spec fn is_transposed(contour: [Int], moved: [Int], cents: Int) -> Bool {
  moved.size == contour.size
    and every tick in 0..contour.size { moved[tick] == contour[tick] + cents }
}
