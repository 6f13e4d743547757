import ./contour { sky_cents, sky_ticks }
import ./drawings { cents_in, corners_drawn, drawn_by_hand, through }
import ./likeness { differ_for_loading, differ_in_new_wolf_shape }
import ./reviewer { review_line }
import ./samples {
  break_down, break_up, call_for, classic, ear_after, ear_missing, fall, has_breaks_together, hold,
  pack_of_calls, rise,
}

test "the same tune, higher, slower or with its hold left out, isn't clearly different" {
  moves: List<Move> = each(
    classic().moves,
    [rise(5, 12), hold(60), break_down(3), fall(4, 12)],
    [rise(10, 30), break_down(5), fall(7, 40)],
  )
  expect not differ_for_loading(classic(), Call { start: 9, moves })
}

test "the same arch with a small break added isn't clearly different" {
  arch = Call { start: 3, moves: [rise(12, 40), fall(12, 40)] }
  notched = Call { start: 3, moves: [rise(12, 40), break_down(3), fall(9, 40)] }
  expect not differ_for_loading(arch, notched)
}

test "two calls aren't told apart by a break that's only smoothed" {
  call = Call { start: 15, moves: [rise(4, 33), fall(12, 19), rise(12, 33), fall(12, 26)] }
  pack = pack_of_calls(17, Ear())
  expect not pack[..2].all(known => differ_for_loading(call, known))
  expect pack[2] == Call { start: 10, moves: [rise(9, 23), break_down(4), hold(43), rise(7, 43)] }
}

test "a dip is clearly different from an arch" {
  expect differ_for_loading(classic(), Call { start: 19, moves: [fall(9, 40), rise(9, 40)] })
}

test "no call in a pack gets more than half marks for shape as a copy of another" {
  set_time_limit(120s)
  pack = pack_of_calls(each(8..12), Ear())
  for call in pack {
    for other in pack {
      expect other == call or review_line(call, other.contour()).shape <= 50
    }
  }
}

test "whatever the weakness, a whole pack's calls are found, and fit in the sky" {
  set_time_limit(180s)
  weak_move = each(rise(5, 20), fall(5, 20), break_up(5), break_down(5), hold(20))
  for call in pack_of_calls(each(0..12), ear_after([(weak_move, :reversed)])) {
    expect call.contour().size <= sky_ticks
    expect call.contour().all(pitch => 0 < pitch < sky_cents)
  }
}

// Every wolf's call is one of these proposals.
test "no wolf sings two breaks together, whatever is missed and however long its call" (seed: u32) {
  var rng = random.new(seed)
  ear = ear_missing(List.filled_by(4, _ => rng.between(0, 6)))
  for move_count in 3..=most_moves {
    for _ in 0..20 {
      call = propose(edit rng, move_count, ear) else continue
      expect not has_breaks_together(call.moves)
    }
  }
}

test "a second weakness comes up more often too" {
  one = ear_after([(fall(5, 20), :reversed)])
  two = ear_after([
    (fall(5, 20), :reversed), (break_up(5), :flattened), (break_up(5), :flattened),
    (break_up(5), :caught),
  ])
  expect breaks_up_in_calls(two) > breaks_up_in_calls(one) * 5 / 4
}

fn breaks_up_in_calls(ear: Ear) -> Int {
  List
    .filled_by(200, seed => call_for(seed, [], ear))
    .sum(call => turns(call).count(kind => kind == :break_up))
}

test "an unsteady hand can win every wolf" {
  seed = each(0..12)
  for index, call in pack_of_calls(seed, Ear()) {
    review = review_line(call, drawn_by_hand(call, seed + index))
    expect review.is_good_copy() and review.notes.all(note => note.verdict == :caught)
  }
}

test "when an unsteady hand reverses one move, the review nearly always blames that move" {
  set_time_limit(120s)
  var tries = 0, named = 0
  for seed in 0..6 {
    for call in pack_of_calls(seed, Ear()) {
      for index, move in call.moves {
        if move.kind == :hold { continue }
        review = review_line(call, drawn_by_hand(call, tries, reversed: index))
        expect not review.is_good_copy()
        tries += 1

        // A reversed slide can merge with its neighbor, and then it looks flattened.
        if review.notes[index].verdict.is_miss { named += 1 }
      }
    }
  }

  expect named * 100 >= tries * 95
}

// Draws each slide and hold straight, in `percent` of its time, and leaves the breaks out.
fn drawn_without_breaks(call: Call, percent: Int) -> List<Int> {
  through(corners_drawn(call, (_, move) => {
    if move.kind.is_break { none } else { (move.ticks * percent / 100, cents_in(move)) }
  }))
}

test "a line that only slides and holds is never credited with a break" {
  set_time_limit(120s)
  for call in pack_of_calls(each(0..12), Ear()) {
    for percent in [100, 50, 25] {
      review = review_line(call, drawn_without_breaks(call, percent))
      expect not review.notes.any(note => note.move.kind.is_break and note.verdict == :caught)
    }
  }
}

// Draws each move straight and at any size, with a slide of just over 0.3 s for each break.
fn drawn_with_slides_for_breaks(call: Call, edit rng: Rng) -> List<Int> {
  through(corners_drawn(call, (_, move) => {
    ticks = max(move.ticks * rng.between(50, 110) / 100, rng.between(8, 9))
    (ticks, cents_in(move, percent: rng.between(60, 140)))
  }))
}

test "a line whose every slide lasts over 0.3 s is never credited with a break" {
  set_time_limit(120s)
  seed = each(0..6)
  var rng = random.new(seed)
  for call in pack_of_calls(seed, ear_missing([0, 0, 3, 3])) {
    for _ in 0..8 {
      review = review_line(call, drawn_with_slides_for_breaks(call, edit rng))
      expect not review.notes.any(note => note.move.kind.is_break and note.verdict == :caught)
    }
  }
}

// Adds a swoop up into a drawing, or a fall away from it, of up to a second and an octave.
fn with_flourish(drawing: [Int], seed: Int) -> List<Int> {
  var rng = random.new(seed)
  (ticks, cents) = (rng.between(8, 25), rng.between(400, 1200))
  (first, last) = (drawing[0], drawing[drawing.size - 1])
  if seed % 2 == 0 {
    return through([(0, first - cents), (ticks, first)]) + drawing
  }

  drawing + through([(0, last), (ticks, last - cents)])
}

test "a flourish that's added to a faithful drawing is seldom blamed on one of its moves" {
  set_time_limit(120s)
  var tries = 0, blamed = 0
  for seed in 0..6 {
    for call in pack_of_calls(seed, Ear()) {
      for _ in 0..4 {
        review = review_line(call, with_flourish(drawn_by_hand(call, tries), tries))
        tries += 1
        if review.notes.any(note => note.verdict.is_miss) { blamed += 1 }
      }
    }
  }

  expect blamed * 100 <= tries * 5
}

// It asks for two breaks up, and leans toward rises, so nearly every tune runs off the scale.
fn hardest_ear() -> Ear { ear_missing([5, 0, 6, 6]) }

test "a listener who misses rises and both breaks is always answered" {
  set_time_limit(120s)
  pack = pack_of_calls(each(0..2), hardest_ear())[..7]
  for seed in 0..25 {
    var rng = random.new(seed)
    expect fresh_call(edit rng, pack, hardest_ear()) is not none
  }
}

// If one search in three failed, all twenty would fail about once in three billion calls. So this
// notices a check that has become too strict long before a listener could.
test "even with seven wolves, one waiting and the hardest ears, most single searches find a call" {
  set_time_limit(120s)
  ear = ear_missing(each([5, 0, 6, 6], [5, 0, 6, 3], [4, 0, 5, 5], [0, 6, 0, 6], [0, 0, 0, 0]))
  calls = pack_of_calls(3, ear)
  waiting = each(none, some(calls[7]))
  var rng = random.new(0), found = 0
  for _ in 0..24 {
    if search(edit rng, calls[..7], ear, waiting) is not none { found += 1 }
  }

  expect found >= 16 and most_searches >= 20
}

test "a fresh call stands out from a waiting wolf's, and is no longer for it" {
  seed = each(0..20)
  pack = [call_for(seed + 100, [], Ear())]

  // With nobody waiting, the same seed would give this very call.
  waiting = call_for(seed, pack, Ear())
  var rng = random.new(seed)
  call = fresh_call(edit rng, pack, Ear(), waiting: waiting) else panic("no call was found")
  expect stands_out(call, pack) and stands_out(waiting, [call])
  expect call.moves.size == 3
}

test "whatever mix of moves is missed, a first call is found" {
  set_time_limit(120s)
  (rises, falls) = (each(0..=6), each(0..=6))
  for breaks in 0..49 {
    var rng = random.new(breaks)
    expect fresh_call(edit rng, [], ear_missing([rises, falls, breaks / 7, breaks % 7])) is not none
  }
}

// These two measures share nothing with the page's own. Each sees a call as 50 pitches at even
// steps, with its lowest at 0 and its highest at 1.
fn profile(call: Call) -> List<F64> {
  pitches = call.contour()
  (low, high) = (pitches.min() else 0, pitches.max() else 0)
  List.filled_by(50, step => F64(pitches[(pitches.size - 1) * step / 49] - low) / F64(high - low))
}

fn correlation(a: [F64], b: [F64]) -> F64 {
  covariance(a, b) / (covariance(a, a) * covariance(b, b)).sqrt()
}

fn covariance(a: [F64], b: [F64]) -> F64 {
  List.filled_by(50, step => a[step] * b[step]).sum() - a.sum() * b.sum() / 50.0
}

// Whether two fingers can trace the two from end to end within 15% of the height of each other, if
// either may get a tenth of the length ahead.
fn can_be_traced_together(a: [F64], b: [F64]) -> Bool {
  var reached: List<Bool> = [true] + List.filled(50, false)
  for i in 0..50 {
    var next = List.filled(51, false)
    for j in max(i - 5, 0)..min(i + 6, 50) {
      next[j + 1] = (a[i] - b[j]).abs() <= 0.15 and (reached[j] or reached[j + 1] or next[j])
    }

    if not next.has(true) { return false }
    reached = next
  }

  reached[50]
}

test "the tests' own measures see through height, size and pace, and tell an arch from a dip" {
  tune = profile(classic())
  retold = profile(Call { start: 2, moves: [rise(7, 27), hold(20), break_down(3), fall(5, 30)] })
  dip = profile(Call { start: 19, moves: [fall(9, 40), rise(9, 40)] })
  expect can_be_traced_together(tune, retold) and correlation(tune, retold) > 0.9
  expect not can_be_traced_together(tune, dip) and correlation(tune, dip) < 0.0
}

test "a pack is filled, with no look-alikes, though the listener's misses change with every wolf" {
  set_time_limit(180s)
  var rng = random.new(each(0..30)), pack = List<Call>()
  for _ in 0..8 {
    ear = ear_missing(List.filled_by(4, _ => rng.between(-2, 8).clamp(0, 6)))
    call = fresh_call(edit rng, pack, ear)
    expect call is not none
    if call is some(found) { pack.push(found) }
  }

  profiles = pack.map(profile)
  for seat, later in profiles {
    for earlier in profiles[..seat] {
      expect not can_be_traced_together(later, earlier) and correlation(later, earlier) < 0.97
    }
  }
}

// Look-alikes are too rare for a few packs to show that they're refused, so this seeks them out.
test "calls that look alike are refused, even if their moves differ" {
  set_time_limit(120s)
  var rng = random.new(0), calls = List<Call>(), look_alikes = 0
  while calls.size < 500 {
    if propose(edit rng, rng.between(3, 6), Ear()) is some(call) { calls.push(call) }
  }

  profiles = calls.map(profile)
  for i, call in calls {
    for j, other in calls[..i] {
      if not can_be_traced_together(profiles[i], profiles[j]) { continue }
      if turns(call) != turns(other) { look_alikes += 1 }
      expect not stands_out(call, [other])
    }
  }

  expect look_alikes >= 30
}

test "a call that lies along another is refused, though the shape score tells them apart" {
  call = Call { start: 5, moves: [rise(5, 28), hold(28), rise(7, 18), fall(10, 33)] }
  other = Call { start: 7, moves: [rise(7, 31), fall(4, 22), rise(7, 26), fall(10, 31)] }
  expect differ_for_loading(call, other) and differ_in_new_wolf_shape(call, other)
  expect not stands_out(call, [other])
}
