// Measures the pieces of a line that's been cut into one for each move.

import ./breaks { Context, context_of }
import ./call { most_moves }
import ./contour { are_cuts, farthest_pitch, outline, stays_within, whole }
import ./jumps { drift_between_breaks, is_stepped, longest_jump_ticks }

// The piece of a drawing that's matched with a move. It ends `cents` from where it starts, and gets
// `farthest` from there on the way. `time` is its share of the drawing and `sung_time` is the
// move's share of the call, both in thousandths. `is_stepped` says that the piece only holds and
// breaks.
pub data Piece {
  cents: Int,
  farthest: Int,
  ticks: Int,
  time: Int,
  sung_time: Int,
  context: Context,
  is_stepped: Bool,
}

// An outline that's been cut into a piece for each move.
pub type CutLine { pub readonly heights: List<Int>, pub readonly cuts: List<Int> }
  claim stays_within(@heights, whole)
  claim 1 < @cuts.size <= most_moves + 1
    and @heights.size > 1
    and are_cuts(@cuts, @heights.size - 1)

pub fn CutLine.new(line: [Int], take cuts: List<Int>) -> CutLine {
  proved require line.size > 1 and stays_within(line, 2 * farthest_pitch)
  proved require 1 < cuts.size <= most_moves + 1 and are_cuts(cuts, line.size - 1)
  claim result.cuts == cuts and result.heights.size == line.size
  claim never panics

  CutLine { heights: outline(line), cuts }
}

pub fn CutLine.ticks(self) -> Int { @heights.size - 1 }

pub fn CutLine.piece_count(self) -> Int { @cuts.size - 1 }

pub fn CutLine.piece(self, index: Int) -> [Int] { @heights[@cuts[index]..=@cuts[index + 1]] }

pub fn CutLine.share_of_time(self, index: Int) -> Int {
  proved require 0 <= index < @piece_count()
  claim 0 <= result <= whole
  claim never panics

  (@piece(index).size - 1) * whole / @ticks()
}

pub fn piece_of(line: [Int], lifts: [Int], sung: CutLine, drawn: CutLine, index: Int) -> Piece {
  proved require stays_within(line, 2 * farthest_pitch) and line.size == drawn.heights.size
  proved require 0 <= index < drawn.cuts.size - 1 and sung.cuts.size == drawn.cuts.size
  claim never panics

  spec from = drawn.cuts[index]
  spec to = drawn.cuts[index + 1]
  claim result.ticks == to - from and result.cents == line[to] - line[from]
  claim result.farthest == farthest_from_start(line[from..=to])
  claim if is_stepped(line, from, to) { result.is_stepped }
  claim result.context == context_of(line, drawn.cuts, index, lifts)

  (start, end) = (drawn.cuts[index], drawn.cuts[index + 1])
  longest_jump = longest_jump_ticks(drawn.ticks(), sung.share_of_time(index))
  Piece {
    cents: line[end] - line[start],
    farthest: farthest_from_start(line[start..=end]),
    ticks: end - start,
    time: drawn.share_of_time(index),
    sung_time: sung.share_of_time(index),
    context: context_of(line, drawn.cuts, index, lifts),
    is_stepped: drift_between_breaks(line, start, end, longest_jump) is not none,
  }
}

pub fn farthest_from_start(piece: [Int]) -> Int {
  proved require piece.size > 0 and stays_within(piece, 2 * farthest_pitch)
  claim piece.has(piece[0] + result)
  claim every pitch in piece { (pitch - piece[0]).abs() <= result.abs() }
  claim never panics

  piece.map(pitch => pitch - piece[0]).max_by(cents => cents.abs())
    else panic("a piece has a start")
}
