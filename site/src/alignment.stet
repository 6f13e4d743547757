// Stretches a drawing in time to fit a call, by cutting it into one piece for each move.
//
// The cuts follow the drawing's own corners, and a piece may go the wrong way. Plain time warping
// would hide a reversed move inside its neighbor, and the review could never name the mistake.

import ./call { Call, most_moves }
import ./contour {
  cut_in_order, cut_in_order_but, farthest_pitch, outline, span, stays_within, value_along, whole,
}

// A piece is compared with its move at the points that divide it into this many parts.
const parts = 5

// Costs are in thousandths of the outline's height.
const cost_of_reversing = 120
const cost_of_a_leftover = 100

// People get the size of a move wrong far more often than they put a corner in the middle of it.
const weight_of_a_bend = 2

// Any line is level for a moment, so a slide that's taken as level has to keep most of its time.
const percent_of_time_kept = 75

// A move that's changed in the call before a drawing is fitted to it. One that's left out takes its
// time with it.
pub data Miss { index: Int, slip: Slip }
pub type Slip = level | left_out | reversed

// `cuts` has the tick of the drawing at which each move starts, and then the one at which the last
// ends. The lower the `cost`, the closer the fit.
pub data Alignment { cuts: List<Int>, cost: Int, miss: Miss? }

// The index of the move that has no piece of the drawing.
pub fn left_out_by(miss: Miss?) -> Int? {
  if miss is some(move) and move.slip == :left_out { move.index } else { none }
}

// What the search knows of a move. `progress` has the share of `change` made after each part,
// and `least_time` is the share of the drawing that it has to take.
type Target { change: Int, progress: List<Int>, ends_at: Int, least_time: Int, is_break: Bool }
  claim @change.abs() <= 2 * whole and 0 <= @ends_at <= whole and 0 <= @least_time <= whole
  claim @progress.size == parts and stays_within(@progress, 2 * whole * whole)

// No move, and no leftover, adds as much as this to a route.
const dearest_step = 100_000

// The cheapest way found to end a move at some tick, and the tick where that move starts.
data Route { cost: Int, start: Int }

// Tuning this, or any cost above, can lose somebody a saved wolf. Loading tells wolves apart by
// these cuts (likeness.stet), and old_saves.tests only tries a few of the pairs that people have.
pub fn align(call: Call, drawing: [Int]) -> Alignment {
  proved require can_align(call, drawing)
  claim cut_in_order(result.cuts, call.moves.size, drawing.size - 1) and result.miss is none
  claim never panics

  align_under(Int.max_value(), call, drawing, none)
    else panic("the drawing has a tick for every move")
}

pub spec fn can_align(call: Call, drawing: [Int]) -> Bool {
  drawing.size > call.moves.size and stays_within(drawing, 2 * farthest_pitch)
}

// The closest alignment, if it costs less than `ceiling`.
pub fn align_under(ceiling: Int, call: Call, drawing: [Int], miss: Miss?) -> Alignment? {
  require drawing.size > call.moves.size
  proved require can_align(call, drawing)
  proved require if miss is some(move) { 0 <= move.index < call.moves.size }
  claim if result is some(fit) {
    cut_in_order_but(fit.cuts, call.moves.size, drawing.size - 1, left_out_by(miss))
      and fit.miss == miss
  }

  claim if left_out_by(miss) is not none and result is some(fit) {
    fit.cuts[0] == 0 and fit.cuts[call.moves.size] == drawing.size - 1
  }

  claim if miss is none and ceiling == Int.max_value() { result is not none }
  claim never panics

  // People often add a swoop in or a trailing fall of their own, so either end may be left over.
  // But a move that's been left over hasn't been left out.
  left_out = left_out_by(miss)
  has_leftovers = left_out is none

  (moves, heights) = (targets(call, miss), outline(drawing))
  ticks = heights.size - 1
  starts = List.filled_by(heights.size, tick => if tick == 0 or has_leftovers {
    some(Route { cost: leftover_cost(heights[..=tick], ticks), start: 0 })
  } else {
    none
  })

  var routes: List<List<Route?>> = [starts]
  for index, target in moves {
    invariant routes.size == index + 1
    invariant every done, row in routes { row.size == heights.size and costs_fit(row, done) }
    invariant every done in 0..index { follows(routes[done], routes[done + 1]) }
    invariant if miss is none and ceiling == Int.max_value() { routes[index][index] is not none }

    // Every move gets one tick before the rest are shared, so that there's always room for all.
    shortest = 1 + target.least_time * (ticks - moves.size) / whole
    routes.push(cheapest_routes(routes[index], target, heights, shortest, ceiling))
  }

  (cost, last_cut) = if has_leftovers {
    try cheapest_end(routes[moves.size], heights)
  } else {
    ((try routes[moves.size][ticks]).cost, ticks)
  }

  if cost >= ceiling { return none }
  var cuts: List<Int> = [last_cut]
  for done, to_tick in reverse routes[1..] {
    invariant cut_in_order(cuts, moves.size - done, ticks)
    invariant routes[done][cuts[0]] is not none and cuts[cuts.size - 1] == last_cut

    route = to_tick[cuts[0]] else panic("a route starts where another ends")
    cuts.insert(0, route.start)
  }

  if left_out is some(index) { cuts.insert(index, cuts[index]) }
  Alignment { cuts, cost, miss }
}

spec fn costs_fit(routes: [Route?], moves: Int) -> Bool {
  every found in routes {
    if found is some(route) { 0 <= route.cost <= (moves + 1) * dearest_step }
  }
}

// Whether each route starts where one of the earlier routes ends.
spec fn follows(earlier: [Route?], routes: [Route?]) -> Bool {
  earlier.size == routes.size and every end, found in routes {
    if found is some(route) { 0 <= route.start < end and earlier[route.start] is not none }
  }
}

// The cost of the best route, and the tick at which it ends.
fn cheapest_end(routes: [Route?], heights: [Int]) -> (Int, Int)? {
  proved require routes.size == heights.size and heights.size > 1 and stays_within(heights, whole)
  proved require costs_fit(routes, most_moves)
  claim match result {
    some((cost, tick)) =>
      cost < Int.max_value() and 0 <= tick < routes.size and routes[tick] is not none
    none => every found in routes { found is none }
  }

  claim never panics

  var ends = List<(Int, Int)>()
  for tick, found in routes {
    invariant every (cost, end) in ends {
      cost < Int.max_value() and 0 <= end < tick and routes[end] is not none
    }

    invariant if ends.is_empty() {
      every passed in routes[..tick] { passed is none }
    }

    route = found else continue
    ends.push((route.cost + leftover_cost(heights[tick..], heights.size - 1), tick))
  }

  ends.min()
}

fn leftover_cost(piece: [Int], ticks: Int) -> Int {
  proved require 0 < piece.size <= ticks + 1 and stays_within(piece, whole)
  claim 0 <= result <= dearest_step
  claim never panics

  if piece.size == 1 { return 0 }
  cost_of_a_leftover + span(piece) / 4 + (piece.size - 1) * whole / ticks
}

fn targets(call: Call, miss: Miss?) -> List<Target> {
  proved require if miss is some(move) { 0 <= move.index < call.moves.size }
  claim result.size == call.moves.size - if left_out_by(miss) is none { 0 } else { 1 }
  claim if miss is none {
    every target in result { target.least_time == 0 }
  }

  claim never panics

  var pitches = call.contour(), joints = call.joints(), moves = copy call.moves
  if miss is some(move) {
    (from, to) = (joints[move.index], joints[move.index + 1])
    pitches = with_change(pitches, from, to, times: if move.slip == :reversed { -1 } else { 0 })
    if move.slip == :left_out {
      pitches.remove_range(from, to)
      _ = joints.remove(move.index)
      joints = joints.map(tick => if tick >= to { tick - (to - from) } else { tick })
      _ = moves.remove(move.index)
    }
  }

  heights = outline(pitches)
  List.filled_by(moves.size, index => {
    piece = heights[joints[index]..=joints[index + 1]]

    // Only time can divide a level slide from a hold beside it, so the hold keeps its share too.
    keeps_time = miss is some(move)
      and move.slip == :level
      and (index - move.index).abs() <= 1
      and change_over(piece) == 0
    time = (piece.size - 1) * whole / (heights.size - 1)
    Target {
      change: change_over(piece),
      progress: List.filled_by(parts, part => progress_along(piece, part)),
      ends_at: joints[index + 1] * whole / (heights.size - 1),
      least_time: if keeps_time { time * percent_of_time_kept / 100 } else { 0 },
      is_break: moves[index].kind.is_break,
    }
  })
}

// A contour with the change of pitch that it makes between two ticks taken out, or turned over.
fn with_change(pitches: [Int], from: Int, to: Int, times: Int) -> List<Int> {
  proved require 0 <= from <= to < pitches.size and stays_within(pitches, farthest_pitch / 2)
  proved require times == 0 or times == -1
  claim result.size == pitches.size and stays_within(result, 3 * farthest_pitch)
  claim never panics

  List.filled_by(
    pitches.size,
    tick => pitches[tick] + (times - 1) * (pitches[tick.clamp(from, to)] - pitches[from]),
  )
}

expect with_change([0, 100, 300, 700, 600], 1, 3, times: 0) == [0, 100, 100, 100, 0]
expect with_change([0, 100, 300, 700, 600], 1, 3, times: -1) == [0, 100, -100, -500, -600]

fn change_over(piece: [Int]) -> Int { piece[piece.size - 1] - piece[0] }

fn progress_along(piece: [Int], part: Int) -> Int {
  proved require piece.size > 0 and stays_within(piece, whole) and 0 <= part <= parts
  claim result.abs() <= 2 * whole * whole
  claim never panics

  if change_over(piece) == 0 { return whole * part / parts }
  (value_along(piece, part, parts) - piece[0]) * whole / change_over(piece)
}

// The cheapest route that ends the target's move at each tick.
fn cheapest_routes(
  earlier: [Route?],
  target: Target,
  heights: [Int],
  shortest: Int,
  ceiling: Int,
) -> List<Route?> {
  proved require earlier.size == heights.size and heights.size > 1 and stays_within(heights, whole)
  proved require shortest >= 1 and costs_fit(earlier, most_moves)
  claim result.size == heights.size
  claim every end, found in result {
    match found {
      some(route) => extends(earlier, route, end) and route.start <= end - shortest
      none => ceiling < Int.max_value() or end < shortest or earlier[end - shortest] is none
    }
  }

  claim never panics

  var routes = List<Route?>()
  for end in 0..heights.size {
    // Where the shape leaves a choice, a move ends when the call's does.
    lateness = (end * whole / (heights.size - 1) - target.ends_at).abs() / 3

    // The start that was best a tick ago is seldom much worse now, so it rules out most others. An
    // earlier one still wins a tie.
    var best = if routes.last() is some(some(last)) {
      route_under(ceiling, earlier, target, heights, last.start, end, lateness)
    } else {
      none
    }

    var to_beat = if best is some(route) { route.cost + 1 } else { ceiling }
    for start in 0..end - shortest + 1 {
      invariant if best is some(route) {
        extends(earlier, route, end) and route.start <= end - shortest
      }

      invariant if best is none and ceiling == Int.max_value() {
        to_beat == ceiling and every passed in 0..start { earlier[passed] is none }
      }

      route = route_under(to_beat, earlier, target, heights, start, end, lateness) else continue
      best = route
      to_beat = route.cost
    }

    routes.push(best)
  }

  routes
}

// The route that gives the move this start and end, if it costs less than `ceiling`.
fn route_under(
  ceiling: Int,
  earlier: [Route?],
  target: Target,
  heights: [Int],
  start: Int,
  end: Int,
  lateness: Int,
) -> Route? {
  proved require earlier.size == heights.size and stays_within(heights, whole)
  proved require 0 <= start < end < heights.size
    and costs_fit(earlier, most_moves)
    and 0 <= lateness <= whole
  claim if result is some(route) { route.start == start and extends(earlier, route, end) }
  claim if ceiling == Int.max_value() and earlier[start] is not none { result is not none }
  claim never panics

  before = try earlier[start]

  // Where the shape leaves a choice, a break is brief.
  slowness = if target.is_break { (end - start) * whole / (heights.size - 1) } else { 0 }
  var cost = before.cost + lateness + slowness + size_error(target, heights[end] - heights[start])

  // Most starts have lost by now, and the bend is the slow part.
  if cost >= ceiling { return none }
  cost += weight_of_a_bend * bend_error(target, heights[start..=end], ceiling - cost)
  if cost >= ceiling { return none }
  Route { cost, start }
}

spec fn extends(earlier: [Route?], route: Route, end: Int) -> Bool {
  0 <= route.start < end
    and earlier.get(route.start) is some(some(before))
    and 0 <= route.cost - before.cost <= dearest_step
}

fn size_error(target: Target, change: Int) -> Int {
  min((change - target.change).abs(), (change + target.change).abs() + cost_of_reversing)
}

// How far a piece is from being one move, either curved like the call's or straight. It stops
// counting once that costs `enough` to rule the piece out.
fn bend_error(target: Target, piece: [Int], enough: Int) -> Int {
  proved require piece.size > 0 and stays_within(piece, whole)
  claim 0 <= result <= 5 * whole * parts
  claim never panics

  change = change_over(piece)
  var error = 0
  for part in 1..parts {
    invariant 0 <= error <= 5 * whole * part

    drawn = value_along(piece, part, parts) - piece[0]
    curved = change * target.progress[part] / whole
    straight = change * part / parts
    error += min((drawn - curved).abs(), (drawn - straight).abs())
    if weight_of_a_bend * error >= enough { break }
  }

  error
}
