import ./drawings { arcs_through, through }
import ./samples { classic, fall, rise }

fn cuts_of(corners: [(Int, Int)]) -> List<Int>? { plain_cuts(classic(), through(corners)) }

test "a line with just the call's moves is cut at its corners, whatever their sizes and times" {
  corners = [(0, 0), (60, 400), (70, 400), (73, -1000), (85, -3000)]
  expect cuts_of(corners) == [0, 60, 70, 73, 85]
  expect plain_cuts(classic(), arcs_through(corners, 25)) == [0, 60, 70, 73, 85]
}

test "an arc that melts into a hold ends when the call's slide does" {
  corners = [(0, 700), (30, 1700), (59, 1700), (60, 1200), (100, 500)]
  expect plain_cuts(classic(), arcs_through(corners, 75)) == [0, 30, 59, 60, 100]
}

test "a hold may drift by a semitone, and a slide may turn back by one" {
  (drift, back) = (each(100, 101), each(100, 101))
  cuts = cuts_of([
    (0, 0),
    (15, 600),
    (20, 600 - back),
    (30, 1000),
    (59, 1000 - drift),
    (60, 500),
    (100, 0),
  ])
  expect (cuts is none) == (back > 100)
  if drift == 100 and back == 100 { expect cuts == [0, 30, 59, 60, 100] }
}

test "a line isn't plain if a move is level, left out, reversed, smoothed or all but level" {
  corners: List<(Int, Int)> = each(
    [(0, 1700), (59, 1700), (60, 1200), (100, 500)],
    [(0, 700), (30, 1700), (59, 1700), (100, 1000)],
    [(0, 700), (40, 1700), (41, 1200), (100, 500)],
    [(0, 700), (30, 1700), (59, 1700), (60, 2200), (100, 1500)],
    [(0, 700), (30, 1700), (50, 1700), (58, 1200), (100, 500)],
    [(0, 700), (30, 1700), (59, 1700), (60, 1200), (100, 1051)],
  )
  expect cuts_of(corners) is none
}

test "a line isn't plain if it has a move too many" {
  corners: List<(Int, Int)> = each(
    [(0, 0), (4, 0), (30, 900), (60, 0)],
    [(0, 200), (10, 0), (30, 900), (60, 0)],
    [(0, 0), (10, 200), (11, 600), (40, 1500), (70, 0)],
    [(0, 0), (15, 450), (35, 450), (50, 900), (80, 0)],
    [(0, 0), (30, 900), (60, 900), (90, 0)],
    [(0, 0), (30, 900), (60, 0), (64, 0)],
  )
  expect plain_cuts(Call { start: 3, moves: [rise(9, 30), fall(9, 30)] }, through(corners)) is none
}

test "a pen that's lifted for a moment can carry on along the same slide" {
  line = through([(0, 0), (10, 400), (16, 400), (17, 680), (30, 1200), (60, 0)])
  expect plain_cuts(Call { start: 3, moves: [rise(9, 30), fall(9, 30)] }, line) == [0, 30, 60]
}
