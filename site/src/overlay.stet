// Lays one contour over another, with none of the review's alignment or scoring. So whatever
// becomes of the shape score, this still keeps look-alikes out of the pack.

import ./contour { cents_per_semitone, farthest_pitch, stays_within }

// Contours are compared at the points that divide each into this many parts.
const parts = 100

// This is half of the smallest move.
const least_distance = 150

// Stretched to the same length, and whatever height either is moved to, they're a semitone and a
// half apart on average. The average is the root mean square.
pub spec fn never_overlap(a: [Int], b: [Int]) -> Bool {
  a.size > 0 and b.size > 0 and every shift: Int {
    range_list(0, 101).sum(percent => square(pitch_at(a, percent) + shift - pitch_at(b, percent)))
      >= 101 * square(150)
  }
}

spec fn pitch_at(contour: [Int], percent: Int) -> Int {
  contour.get((contour.size - 1) * percent / 100) else 0
}

spec fn square(cents: Int) -> Int { cents * cents }

pub fn lie_apart(a: [Int], b: [Int]) -> Bool {
  require not a.is_empty() and not b.is_empty()
  claim if result { never_overlap(a, b) }

  var total = 0, squares = 0
  for part in 0..parts + 1 {
    invariant every shift: Int {
      range_list(0, part)
          .sum(percent => square(pitch_at(a, percent) + shift - pitch_at(b, percent)))
        == squares + 2 * shift * total + part * shift * shift
    }

    gap = a[(a.size - 1) * part / parts] - b[(b.size - 1) * part / parts]
    total += gap
    squares += gap * gap
  }

  // Moving one contour by the mean gap brings them closest.
  points = parts + 1
  prove every shift: Int { square(points * shift + total) >= 0 }
  points * squares - total * total >= points * points * least_distance * least_distance
}

// Whether a drawing is as long as a call, and all its ink lies along it from wherever it starts.
// Straight strokes are within a semitone of a wolf's curves. `gaps` has the ticks with no ink.
pub fn retraces(sung: [Int], drawing: [Int], gaps: [Int]) -> Bool {
  proved require stays_within(sung, farthest_pitch) and stays_within(drawing, farthest_pitch)
  claim never panics
  claim terminates

  drawing.size == sung.size and every tick, pitch in drawing {
    gaps.has(tick) or (pitch - drawing[0] - (sung[tick] - sung[0])).abs() <= cents_per_semitone
  }
}
