// A pen often veers as it lifts. That hook, which the listener never meant, can throw the alignment
// out or eat into a small move. So a line is also read with the end of each stroke straightened.

import ./call { Call }
import ./contour {
  cents_per_semitone, cut_in_order_but, farthest_pitch, is_transposed, stays_within,
}
import ./gaps { compare_across_gaps, height_is_ignored_across_gaps }
import ./review { Review, can_review }

// This is 0.12 s.
const hook_ticks = 3

// `gaps` has the ticks of the drawing that have no ink, and `brief_gaps` those that may be closed
// up.
pub fn compare_past_hooks(
  call: Call,
  drawing: [Int],
  lifts: [Int],
  gaps: [Int],
  brief_gaps: [Int],
) -> Review {
  require can_review(drawing)
  claim never panics
  claim terminates
  claim cut_in_order_but(result.cuts, call.moves.size, drawing.size - 1, result.left_out)

  // It's just the review of one line or the other, and a plain copy's own review stands.
  spec as_drawn = compare_across_gaps(call, drawing, lifts, brief_gaps)
  spec straightened = unhooked(centered(drawing), lifts, gaps)
  claim result == as_drawn or result == compare_across_gaps(call, straightened, lifts, brief_gaps)
  claim if as_drawn.is_plain and as_drawn.ticks_all() { result == as_drawn }

  // Straightening never costs a clean review, or gets a plain line's move called reversed.
  claim if as_drawn.misses_nothing() { result.misses_nothing() }
  claim if as_drawn.is_plain { result.reverses_nothing() }

  drawn = compare_across_gaps(call, drawing, lifts, brief_gaps)
  if drawn.is_plain and drawn.ticks_all() { return drawn }
  line = unhooked(centered(drawing), lifts, gaps)
  if line == centered(drawing) { return drawn }
  straight = compare_across_gaps(call, line, lifts, brief_gaps)
  if merit(straight) > merit(drawn) { straight } else { drawn }
}

// A plain reading comes before ticks, or a hook could pass for the slide in a line that only jumps.
fn merit(review: Review) -> (Bool, Bool, Int) {
  (review.misses_nothing(), review.is_plain, review.notes.count(note => note.verdict == :caught))
}

// Height changes nothing in a review, and this leaves the most room to move a pitch either way.
fn centered(drawing: [Int]) -> List<Int> {
  proved require drawing.size > 0 and stays_within(drawing, farthest_pitch)
  claim result.size == drawing.size and stays_within(result, farthest_pitch)
  claim never panics
  claim terminates

  middle = middle_of(drawing)
  drawing.map(pitch => pitch - middle)
}

fn middle_of(drawing: [Int]) -> Int {
  proved require drawing.size > 0 and stays_within(drawing, farthest_pitch)

  lowest = drawing.min() else panic("a line has a pitch")
  highest = drawing.max() else panic("a line has a pitch")
  lowest + (highest - lowest) / 2
}

// The line with each stroke kept on its course to the end.
fn unhooked(drawing: [Int], lifts: [Int], gaps: [Int]) -> List<Int> {
  proved require stays_within(drawing, farthest_pitch)
  claim result.size == drawing.size and stays_within(result, farthest_pitch)
  claim every tick, pitch in drawing { (result[tick] - pitch).abs() <= 100 }
  claim never panics
  claim terminates

  List.filled_by(drawing.size, tick => {
    (drawing[tick] - hook_at(drawing, lifts, gaps, tick)).clamp(-farthest_pitch, farthest_pitch)
  })
}

// How many cents the line has veered by at a tick, up to a semitone. A gap holds the hook before
// it.
fn hook_at(drawing: [Int], lifts: [Int], gaps: [Int], tick: Int) -> Int {
  proved require stays_within(drawing, farthest_pitch) and 0 <= tick < drawing.size
  claim result.abs() <= cents_per_semitone
  claim never panics
  claim terminates

  (start, end) = stroke_around(tick, drawing.size, lifts, gaps)
  from = end - hook_ticks
  if from <= start or tick <= from { return 0 }
  on_course = (drawing[from] - drawing[from - 1]) * min(tick - from, hook_ticks)
  (drawing[tick] - drawing[from] - on_course).clamp(-cents_per_semitone, cents_per_semitone)
}

// The first and last inked ticks of the stroke that a tick is in, or that a gap follows.
fn stroke_around(tick: Int, size: Int, lifts: [Int], gaps: [Int]) -> (Int, Int) {
  proved require 0 <= tick < size
  claim 0 <= result.0 <= result.1 < size
  claim never panics
  claim terminates

  var start = tick, end = tick
  while start > 0 and not lifts.has(start) { start -= 1 }
  while end + 1 < size and not lifts.has(end + 1) { end += 1 }
  while end > start and gaps.has(end) { end -= 1 }
  (start, end)
}

pub proof fn height_is_ignored_past_hooks(
  call: Call,
  drawing: [Int],
  higher: [Int],
  lifts: [Int],
  gaps: [Int],
  brief_gaps: [Int],
  cents: Int,
) {
  require can_review(drawing) and can_review(higher) and is_transposed(drawing, higher, cents)
  claim compare_past_hooks(call, higher, lifts, gaps, brief_gaps)
    == compare_past_hooks(call, drawing, lifts, gaps, brief_gaps)

  height_is_ignored_across_gaps(call, drawing, higher, lifts, brief_gaps, cents)
  prove middle_of(higher) == middle_of(drawing) + cents
  prove centered(higher) == centered(drawing)
}
