// A pen that's lifted for a break seldom comes down just where it left off. The line holds across
// the gap, and that hold, which the listener never meant, can throw the whole alignment out. So a
// line with brief gaps is also read with them closed up.

import ./review { Review }
import ./sketch { Seams }

// A drawing with its brief gaps taken out. `ticks` says where each of its pitches was drawn.
pub data ClosedLine { pitches: List<Int>, lifts: List<Int>, ticks: List<Int> }

pub fn closed_up(drawing: [Int], seams: Seams) -> ClosedLine {
  ticks = ticks_kept(drawing.size, seams.brief_gaps)
  ClosedLine {
    pitches: ticks.map(tick => drawing[tick]),
    lifts: seams.lifts.filter_map(tick => ticks.find(tick)),
    ticks,
  }
}

fn ticks_kept(size: Size, brief_gaps: [Int]) -> List<Int> {
  claim every tick in result { 0 <= tick < size }
  claim every later in 0..result.size {
    every earlier in 0..later { result[earlier] < result[later] }
  }

  claim never panics

  List.filled_by(size, tick => tick).filter(tick => not brief_gaps.has(tick))
}

// The closed-up line is used if it ranks higher than the held one, and the first field that differs
// decides. Shape comes last, since a wrong size or a real miss costs so much of it that a
// misreading could score better. Ticks come before being plain, since a slide with a gap in it can
// look like a plain jump until that's closed up.
pub data GapRank is Ordered {
  wins: Bool,
  ticks_all: Bool,
  is_plain: Bool,
  finds_move_left_out: Bool,
  only_reverses_one: Bool,
  shape: Int,
}

pub fn gap_rank(review: Review) -> GapRank {
  GapRank {
    wins: review.is_good_copy(),
    ticks_all: review.ticks_all(),
    is_plain: review.is_plain,
    finds_move_left_out: review.left_out is not none,
    only_reverses_one: any index in 0..review.notes.size { review.marks_only(index, :reversed) },
    shape: review.shape,
  }
}
