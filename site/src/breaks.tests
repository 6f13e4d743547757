import ./drawings { through }

// The ticks at which each break in a line begins and ends.
fn breaks_of(corners: [(Int, Int)]) -> List<(Int, Int)> {
  line = through(corners)
  var found = List<(Int, Int)>()
  for from in 0..line.size {
    for to in from + 1..min(from + longest_flick_ticks + 1, line.size) {
      if is_clear_break(line, from, to) { found.push((from, to)) }
    }
  }

  found
}

test "a jump or a flick is one break, without any of the slides beside it" {
  (ticks, cents) = (each(1, 3, 7), each(600, -600))
  expect breaks_of([(0, 0), (30, 600), (30 + ticks, 600 + cents), (60, 1200 + cents)])
    == [(30, 30 + ticks)]
}

test "a jump has to outrun the slide beside it by over a semitone" {
  expect breaks_of([(0, 0), (10, 900), (11, 1090), (30, 1090)]) == []
  expect breaks_of([(0, 0), (10, 900), (11, 1091), (30, 1091)]) == [(10, 11)]
}

test "no part of a slide that lasts over 0.3 s is a break" {
  (ticks, cents) = (each(8..=20), each(300, -1200, 2400))
  expect breaks_of([(0, 0), (20, 0), (20 + ticks, cents), (60, 0)]) == []
}
