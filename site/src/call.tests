import ./samples { break_up, classic, fall, hold, rise }

test "a call's contour passes through the end of each move" {
  pitches = classic().contour()
  expect classic().joints() == [0, 30, 59, 60, 100]
  expect pitches.size == 101
  expect classic().joints().map(tick => pitches[tick]) == [700, 1700, 1700, 1200, 500]
}

test "a swoop is steepest in its middle" {
  pitches = Call { start: 0, moves: [rise(10, 20), hold(10)] }.contour()
  expect [pitches[5], pitches[10], pitches[15]] == [186, 500, 813]
}

test "the gentlest and steepest slides are heard as slides, and the smallest break as a break" {
  call = Call { start: 12, moves: [rise(3, 70), fall(12, 10), break_up(3), hold(10)] }
  claim kinds_heard(call.contour()) == [:rise, :fall, :break_up, :hold]
}

expect are_separate([rise(3, 20), hold(10), rise(9, 20)])
expect not are_separate([rise(3, 20), rise(9, 20)])
