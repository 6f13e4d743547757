// A pen often veers as it lifts. That hook, which the listener never meant, can throw the alignment
// out or eat into a small move. So a line is also read with the end of each stroke straightened.

import ./contour { cents_per_semitone, farthest_pitch, is_transposed, stays_within }
import ./review { Review }
import ./sketch { Seams }

// This is 0.12 s.
const hook_ticks = 3

// Height changes nothing in a review, and this leaves the most room to move a pitch either way.
pub fn centered(drawing: [Int]) -> List<Int> {
  proved require drawing.size > 0 and stays_within(drawing, farthest_pitch)
  claim result.size == drawing.size and stays_within(result, farthest_pitch)
  claim never panics
  claim terminates

  middle = middle_of(drawing)
  drawing.map(pitch => pitch - middle)
}

fn middle_of(drawing: [Int]) -> Int {
  proved require drawing.size > 0 and stays_within(drawing, farthest_pitch)

  lowest = drawing.min() else panic("a line has a pitch")
  highest = drawing.max() else panic("a line has a pitch")
  lowest + (highest - lowest) / 2
}

pub proof fn centering_ignores_height(drawing: [Int], higher: [Int], cents: Int) {
  require drawing.size > 0 and is_transposed(drawing, higher, cents)
  require stays_within(drawing, farthest_pitch) and stays_within(higher, farthest_pitch)
  claim centered(higher) == centered(drawing)

  // The middle moves with the line.
  prove middle_of(higher) == middle_of(drawing) + cents
}

// The line with each stroke kept on its course to the end.
pub fn unhooked(drawing: [Int], seams: Seams) -> List<Int> {
  proved require stays_within(drawing, farthest_pitch)
  claim result.size == drawing.size and stays_within(result, farthest_pitch)
  claim every tick, pitch in drawing { (result[tick] - pitch).abs() <= 100 }
  claim never panics
  claim terminates

  List.filled_by(drawing.size, tick => {
    (drawing[tick] - hook_at(drawing, seams, tick)).clamp(-farthest_pitch, farthest_pitch)
  })
}

// How many cents the line has veered by at a tick, up to a semitone. A gap holds the hook before
// it.
fn hook_at(drawing: [Int], seams: Seams, tick: Int) -> Int {
  proved require stays_within(drawing, farthest_pitch) and 0 <= tick < drawing.size
  claim result.abs() <= cents_per_semitone
  claim never panics
  claim terminates

  (start, end) = stroke_around(tick, drawing.size, seams)
  from = end - hook_ticks
  if from <= start or tick <= from { return 0 }
  on_course = (drawing[from] - drawing[from - 1]) * min(tick - from, hook_ticks)
  (drawing[tick] - drawing[from] - on_course).clamp(-cents_per_semitone, cents_per_semitone)
}

// The first and last inked ticks of the stroke that a tick is in, or that a gap follows.
fn stroke_around(tick: Int, size: Int, seams: Seams) -> (Int, Int) {
  proved require 0 <= tick < size
  claim 0 <= result.0 <= result.1 < size
  claim never panics
  claim terminates

  var start = tick, end = tick
  while start > 0 and not seams.lifts.has(start) { start -= 1 }
  while end + 1 < size and not seams.lifts.has(end + 1) { end += 1 }
  while end > start and seams.gaps.has(end) { end -= 1 }
  (start, end)
}

// The straightened line is used if it ranks higher than the drawn one, and the first field that
// differs decides. Unlike with gaps, being plain comes before ticks, or a hook could pass for the
// slide in a line that only jumps.
pub data HookRank is Ordered { misses_nothing: Bool, is_plain: Bool, moves_ticked: Int }

pub fn hook_rank(review: Review) -> HookRank {
  HookRank {
    misses_nothing: review.misses_nothing(),
    is_plain: review.is_plain,
    moves_ticked: review.notes.count(note => note.verdict == :caught),
  }
}
