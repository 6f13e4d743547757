import ./contour { sky_cents, sky_ticks }
import ./samples {
  break_down, break_up, call_for, classic, drawn_by_hand, ear_after, fall, hold, pack_of_calls,
  rise, through,
}

test "the same tune, higher, slower or with its hold left out, isn't clearly different" {
  moves: List<Move> = each(
    classic().moves,
    [rise(5, 12), hold(60), break_down(3), fall(4, 12)],
    [rise(10, 30), break_down(5), fall(7, 40)],
  )
  expect not are_clearly_different(classic(), Call { start: 9, moves })
}

test "the same arch with a small break added isn't clearly different" {
  arch = Call { start: 3, moves: [rise(12, 40), fall(12, 40)] }
  notched = Call { start: 3, moves: [rise(12, 40), break_down(3), fall(9, 40)] }
  expect not are_clearly_different(arch, notched)
}

test "two calls aren't told apart by a break that's only smoothed" {
  call = Call { start: 15, moves: [rise(4, 33), fall(12, 19), rise(12, 33), fall(12, 26)] }
  pack = pack_of_calls(17, Ear())
  expect not pack[..2].all(known => are_clearly_different(call, known))
  expect pack[2] == Call { start: 10, moves: [rise(9, 23), break_down(4), hold(43), rise(7, 43)] }
}

test "a dip is clearly different from an arch" {
  expect are_clearly_different(classic(), Call { start: 19, moves: [fall(9, 40), rise(9, 40)] })
}

test "no call in a pack gets more than half marks for shape as a copy of another" {
  set_time_limit(120s)
  pack = pack_of_calls(each(8..12), Ear())
  for call in pack {
    for other in pack {
      expect other == call or compare(call, other.contour()).shape <= 50
    }
  }
}

test "whatever the weakness, a whole pack's calls are found, and fit in the sky" {
  set_time_limit(180s)
  weak_move = each(rise(5, 20), fall(5, 20), break_up(5), break_down(5), hold(20))
  for call in pack_of_calls(each(0..12), ear_after([(weak_move, :reversed)])) {
    expect call.contour().size <= sky_ticks
    expect call.contour().all(pitch => 0 < pitch < sky_cents)
  }
}

test "a second weakness comes up more often too" {
  one = ear_after([(fall(5, 20), :reversed)])
  two = ear_after([
    (fall(5, 20), :reversed), (break_up(5), :flattened), (break_up(5), :flattened),
    (break_up(5), :caught),
  ])
  expect breaks_up_in_calls(two) > breaks_up_in_calls(one) * 5 / 4
}

fn breaks_up_in_calls(ear: Ear) -> Int {
  List
    .filled_by(200, seed => call_for(seed, [], ear))
    .sum(call => turns(call).count(kind => kind == :break_up))
}

test "an unsteady hand can win every wolf" {
  seed = each(0..12)
  for index, call in pack_of_calls(seed, Ear()) {
    review = compare(call, drawn_by_hand(call, seed + index))
    expect review.is_good_copy() and review.notes.all(note => note.verdict == :caught)
  }
}

test "when an unsteady hand reverses one move, the review nearly always blames that move" {
  set_time_limit(120s)
  var tries = 0, named = 0
  for seed in 0..6 {
    for call in pack_of_calls(seed, Ear()) {
      for index, move in call.moves {
        if move.kind == :hold { continue }
        review = compare(call, drawn_by_hand(call, tries, reversed: index))
        expect not review.is_good_copy()
        tries += 1

        // A reversed slide can merge with its neighbor, and then it looks flattened.
        if review.notes[index].verdict.is_miss { named += 1 }
      }
    }
  }

  expect named * 100 >= tries * 95
}

// Draws each slide and hold straight, in `percent` of its time, and leaves the breaks out.
fn drawn_without_breaks(call: Call, percent: Int) -> List<Int> {
  var corners: List<(Int, Int)> = [(0, 0)]
  for index, move in call.moves.filter(it => not it.kind.is_break) {
    (tick, pitch) = corners[index]
    cents = move.kind.direction * move.semitones * 100
    corners.push((tick + move.ticks * percent / 100, pitch + cents))
  }

  through(corners)
}

test "a line that only slides and holds is never credited with a break" {
  set_time_limit(120s)
  for call in pack_of_calls(each(0..12), Ear()) {
    for percent in [100, 50, 25] {
      review = compare(call, drawn_without_breaks(call, percent))
      expect not review.notes.any(note => note.move.kind.is_break and note.verdict == :caught)
    }
  }
}

// Adds a swoop up into a drawing, or a fall away from it, of up to a second and an octave.
fn with_flourish(drawing: [Int], seed: Int) -> List<Int> {
  var rng = random.new(seed)
  (ticks, cents) = (rng.between(8, 25), rng.between(400, 1200))
  (first, last) = (drawing[0], drawing[drawing.size - 1])
  if seed % 2 == 0 {
    return through([(0, first - cents), (ticks, first)]) + drawing
  }

  drawing + through([(0, last), (ticks, last - cents)])
}

test "a flourish that's added to a faithful drawing is seldom blamed on one of its moves" {
  set_time_limit(120s)
  var tries = 0, blamed = 0
  for seed in 0..6 {
    for call in pack_of_calls(seed, Ear()) {
      for _ in 0..4 {
        review = compare(call, with_flourish(drawn_by_hand(call, tries), tries))
        tries += 1
        if review.notes.any(note => note.verdict.is_miss) { blamed += 1 }
      }
    }
  }

  expect blamed * 100 <= tries * 5
}
