import ./call { Move }
import ./drawings { through }
import ./samples { break_down, break_up, classic, fall, hold, rise }

test "an exact copy is cut at the call's own joints" {
  expect align(classic(), classic().contour()).cuts == [0, 30, 59, 60, 100]
}

test "a drawing with other timing is cut at its own corners" {
  drawing = through([(0, 700), (10, 1700), (50, 1700), (51, 1200), (70, 500)])
  expect align(classic(), drawing).cuts == [0, 10, 50, 51, 70]
}

test "a break that goes the wrong way is still matched with the break" {
  drawing = through([(0, 700), (30, 1700), (70, 1700), (71, 2200), (100, 1500)])
  expect align(classic(), drawing).cuts == [0, 30, 70, 71, 100]
}

test "a trailing fall that the call doesn't have is left over, and not taken for a reversed rise" {
  call = Call { start: 5, moves: [rise(9, 48), break_down(4), rise(7, 60)] }
  drawing = through([(0, 500), (48, 1400), (49, 1000), (109, 1700), (124, 800)])
  expect align(call, drawing).cuts == [0, 48, 49, 109]
}

test "a trailing fall is left over even if it's deeper than the whole call" {
  call = Call { start: 7, moves: [hold(23), fall(4, 23), rise(9, 34), hold(29)] }
  drawing = through([(0, 1060), (21, 1060), (41, 740), (72, 1460), (99, 1460), (115, 300)])
  expect align(call, drawing).cuts == [0, 21, 41, 72, 99]
}

test "a flat line is cut by the call's timing" {
  expect align(classic(), through([(0, 900), (100, 900)])).cuts == [0, 30, 59, 60, 100]
}

test "any scribble is shared out in order, with a tick or more for each move" (
  scribble: List<i16>,
) {
  drawing = scribble.map(pitch => Int(pitch)) + [0, 0, 0, 0, 0]
  cuts = align(classic(), drawing).cuts
  expect cuts.size == 5 and cuts[0] >= 0 and cuts[4] < drawing.size
  for index in 0..4 { expect cuts[index] < cuts[index + 1] }
}

test "a level slide and its hold leave room for the other moves in the shortest of drawings" {
  flutter: List<Move> = [break_up(3), break_down(3)]
  call = Call { start: 3, moves: [rise(12, 60), hold(59)] + flutter + flutter + flutter }
  ticks = each(8..=30)
  fit = align_under(Int.max_value(), call, through([(0, 0), (ticks, 700)]), Miss {
    index: 0,
    slip: :level,
  })

  cuts = fit?.cuts else panic("there was no room")
  for index in 0..8 { expect 0 <= cuts[index] < cuts[index + 1] <= ticks }
}

test "a ceiling hides an alignment that reaches it, and changes no other" (scribble: List<i16>) {
  drawing = scribble.map(pitch => Int(pitch)) + [0, 0, 0, 0, 0]
  fit = align(classic(), drawing)
  expect align_under(fit.cost + 1, classic(), drawing, none) == fit
  expect align_under(fit.cost, classic(), drawing, none) is none
}

test "each tick's route is the earliest of the cheapest, whichever was best a tick before" (
  scribble: List<i8>,
  costs: List<u8>,
) {
  heights = outline(scribble.map(pitch => 10 * Int(pitch)) + [0, 0, 0, 0, 0])
  earlier = List.filled_by(heights.size, tick => some(Route {
    cost: Int(costs.get(tick) else 0),
    start: 0,
  }))

  for target in targets(classic(), none) {
    for end, found in cheapest_routes(earlier, target, heights, 1, Int.max_value()) {
      lateness = (end * whole / (heights.size - 1) - target.ends_at).abs() / 3
      all = List
        .filled_by(end, start => start)
        .filter_map(
          start => route_under(Int.max_value(), earlier, target, heights, start, end, lateness)
        )
      expect found == all.min_by(route => (route.cost, route.start))
    }
  }
}
