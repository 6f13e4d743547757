// A fit says where a line is cut into a piece for each move of a call. fitting.stet chooses one,
// and scoring.stet scores it.

import ./alignment { Alignment, Miss, can_align, left_out_by }
import ./call { Call }
import ./contour { cut_in_order_but }

// A plain line is cut at its own corners, and any other where it fits the call most closely.
pub type Fit = plain(List<Int>) | closest(Alignment)

// The tick at which each move starts, and then the one at which the last ends.
pub fn Fit.cuts(self) -> [Int] {
  match self {
    :plain(corners) => corners
    :closest(alignment) => alignment.cuts
  }
}

// The move that the line is taken to have missed.
pub fn Fit.miss(self) -> Miss? {
  if self is :closest(alignment) { alignment.miss } else { none }
}

pub spec fn fits(call: Call, line: [Int], fit: Fit) -> Bool {
  can_align(call, line)
    and cut_in_order_but(fit.cuts(), call.moves.size, line.size - 1, left_out_by(fit.miss()))
}
