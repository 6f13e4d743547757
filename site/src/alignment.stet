// Stretches a drawing in time to fit a call, by cutting it into one piece for each move.
//
// The cuts follow the drawing's own corners, and a piece may go the wrong way. Plain time warping
// would hide a reversed move inside its neighbor, and the review could never name the mistake.

import ./call { Call }
import ./contour { outline, span, value_along, whole }

// A piece is compared with its move at the points that divide it into this many parts.
const parts = 5

// Costs are in thousandths of the outline's height.
const cost_of_reversing = 120
const cost_of_a_leftover = 100

// People get the size of a move wrong far more often than they put a corner in the middle of it.
const weight_of_a_bend = 2

// What the search knows of a move. `progress` has the share of `change` made after each part.
data Target { change: Int, progress: List<Int>, ends_at: Int, is_break: Bool }

// The cheapest way found to end a move at some tick, and the tick where that move starts.
data Route { cost: Int, start: Int }

// The tick of the drawing at which each move starts, and then the one at which the last ends.
// People often add a swoop in or a trailing fall of their own, so either end may be left over.
pub fn find_cuts(call: Call, drawing: [Int]) -> List<Int> {
  require drawing.size > call.moves.size

  heights = outline(drawing)
  ticks = heights.size - 1
  starts = List.filled_by(heights.size, tick => some(Route {
    cost: leftover_cost(heights[..=tick], ticks),
    start: 0,
  }))

  var routes: List<List<Route?>> = [starts]
  for index, target in targets(call) {
    routes.push(
      List.filled_by(heights.size, end => cheapest_route(routes[index], target, heights, end))
    )
  }

  var cuts: List<Int> = [cheapest_end(routes[call.moves.size], heights)]
  for to_tick in reverse routes[1..] {
    route = to_tick[cuts[0]] else panic("the drawing has a tick for every move")
    cuts.insert(0, route.start)
  }

  cuts
}

fn cheapest_end(routes: [Route?], heights: [Int]) -> Int {
  var ends = List<(Int, Int)>()
  for tick, found in routes {
    route = found else continue
    ends.push((route.cost + leftover_cost(heights[tick..], heights.size - 1), tick))
  }

  (ends.min() else panic("the drawing has a tick for every move")).1
}

fn leftover_cost(piece: [Int], ticks: Int) -> Int {
  if piece.size == 1 { return 0 }
  cost_of_a_leftover + span(piece) / 4 + (piece.size - 1) * whole / ticks
}

fn targets(call: Call) -> List<Target> {
  heights = outline(call.contour())
  joints = call.joints()
  List.filled_by(call.moves.size, index => {
    piece = heights[joints[index]..=joints[index + 1]]
    Target {
      change: change_over(piece),
      progress: List.filled_by(parts, part => progress_along(piece, part)),
      ends_at: joints[index + 1] * whole / (heights.size - 1),
      is_break: call.moves[index].kind.is_break,
    }
  })
}

fn change_over(piece: [Int]) -> Int { piece[piece.size - 1] - piece[0] }

fn progress_along(piece: [Int], part: Int) -> Int {
  if change_over(piece) == 0 { return whole * part / parts }
  (value_along(piece, part, parts) - piece[0]) * whole / change_over(piece)
}

fn cheapest_route(earlier: [Route?], target: Target, heights: [Int], end: Int) -> Route? {
  ticks = heights.size - 1

  // Where the shape leaves a choice, a move ends when the call's does, and a break is brief.
  lateness = (end * whole / ticks - target.ends_at).abs() / 3
  var best: Route? = none
  for start in 0..end {
    before = earlier[start] else continue
    slowness = if target.is_break { (end - start) * whole / ticks } else { 0 }
    var cost = before.cost + lateness + slowness + size_error(target, heights[end] - heights[start])

    // Most starts have lost by now, and the bend is the slow part.
    if is_cheaper(cost, best) {
      cost += weight_of_a_bend * bend_error(target, heights[start..=end])
    }

    if is_cheaper(cost, best) { best = Route { cost, start } }
  }

  best
}

fn is_cheaper(cost: Int, best: Route?) -> Bool {
  if best is some(route) { cost < route.cost } else { true }
}

fn size_error(target: Target, change: Int) -> Int {
  min((change - target.change).abs(), (change + target.change).abs() + cost_of_reversing)
}

// How far a piece is from being one move, either curved like the call's or straight.
fn bend_error(target: Target, piece: [Int]) -> Int {
  change = change_over(piece)
  var error = 0
  for part in 1..parts {
    drawn = value_along(piece, part, parts) - piece[0]
    curved = change * target.progress[part] / whole
    straight = change * part / parts
    error += min((drawn - curved).abs(), (drawn - straight).abs())
  }

  error
}
