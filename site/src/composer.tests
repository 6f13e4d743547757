import ./contour { sky_cents, sky_ticks }
import ./samples {
  break_down, break_up, call_for, classic, ear_after, ear_missing, fall, has_breaks_together, hold,
  pack_of_calls, rise,
}

test "whatever the weakness, a whole pack's calls are found, and fit in the sky" {
  set_time_limit(180s)
  weak_move = each(rise(5, 20), fall(5, 20), break_up(5), break_down(5), hold(20))
  for call in pack_of_calls(each(0..12), ear_after([(weak_move, :reversed)])) {
    expect call.contour().size <= sky_ticks
    expect call.contour().all(pitch => 0 < pitch < sky_cents)
  }
}

// Every wolf's call is one of these proposals.
test "no wolf sings two breaks together, whatever is missed and however long its call" (seed: u32) {
  var rng = random.new(seed)
  ear = ear_missing(List.filled_by(4, _ => rng.between(0, 6)))
  for move_count in 3..=most_moves {
    for _ in 0..20 {
      call = propose(edit rng, move_count, ear) else continue
      expect not has_breaks_together(call.moves)
    }
  }
}

test "a second weakness comes up more often too" {
  one = ear_after([(fall(5, 20), :reversed)])
  two = ear_after([
    (fall(5, 20), :reversed), (break_up(5), :flattened), (break_up(5), :flattened),
    (break_up(5), :caught),
  ])
  expect breaks_up_in_calls(two) > breaks_up_in_calls(one) * 5 / 4
}

fn breaks_up_in_calls(ear: Ear) -> Int {
  List
    .filled_by(200, seed => call_for(seed, [], ear))
    .sum(call => turns(call).count(kind => kind == :break_up))
}

// It asks for two breaks up, and leans toward rises, so nearly every tune runs off the scale.
fn hardest_ear() -> Ear { ear_missing([5, 0, 6, 6]) }

test "a listener who misses rises and both breaks is always answered" {
  set_time_limit(120s)
  pack = pack_of_calls(each(0..2), hardest_ear())[..7]
  for seed in 0..25 {
    var rng = random.new(seed)
    expect fresh_call(edit rng, pack, hardest_ear()) is not none
  }
}

// If one search in three failed, all twenty would fail about once in three billion calls. So this
// notices a check that has become too strict long before a listener could.
test "even with seven wolves, one waiting and the hardest ears, most single searches find a call" {
  set_time_limit(120s)
  ear = ear_missing(each([5, 0, 6, 6], [5, 0, 6, 3], [4, 0, 5, 5], [0, 6, 0, 6], [0, 0, 0, 0]))
  calls = pack_of_calls(3, ear)
  waiting = each(none, some(calls[7]))
  var rng = random.new(0), found = 0
  for _ in 0..24 {
    if search(edit rng, calls[..7], ear, waiting) is not none { found += 1 }
  }

  expect found >= 16 and most_searches >= 20
}

test "a fresh call stands out from a waiting wolf's, and is no longer for it" {
  seed = each(0..20)
  pack = [call_for(seed + 100, [], Ear())]

  // With nobody waiting, the same seed would give this very call.
  waiting = call_for(seed, pack, Ear())
  var rng = random.new(seed)
  call = fresh_call(edit rng, pack, Ear(), waiting: waiting) else panic("no call was found")
  expect stands_out(call, pack) and stands_out(waiting, [call])
  expect call.moves.size == 3
}

test "whatever mix of moves is missed, a first call is found" {
  set_time_limit(120s)
  (rises, falls) = (each(0..=6), each(0..=6))
  for breaks in 0..49 {
    var rng = random.new(breaks)
    expect fresh_call(edit rng, [], ear_missing([rises, falls, breaks / 7, breaks % 7])) is not none
  }
}

// These two measures share nothing with the page's own. Each sees a call as 50 pitches at even
// steps, with its lowest at 0 and its highest at 1.
fn profile(call: Call) -> List<F64> {
  pitches = call.contour()
  (low, high) = (pitches.min() else 0, pitches.max() else 0)
  List.filled_by(50, step => F64(pitches[(pitches.size - 1) * step / 49] - low) / F64(high - low))
}

fn correlation(a: [F64], b: [F64]) -> F64 {
  covariance(a, b) / (covariance(a, a) * covariance(b, b)).sqrt()
}

fn covariance(a: [F64], b: [F64]) -> F64 {
  List.filled_by(50, step => a[step] * b[step]).sum() - a.sum() * b.sum() / 50.0
}

// Whether two fingers can trace the two from end to end within 15% of the height of each other, if
// either may get a tenth of the length ahead.
fn can_be_traced_together(a: [F64], b: [F64]) -> Bool {
  var reached: List<Bool> = [true] + List.filled(50, false)
  for i in 0..50 {
    var next = List.filled(51, false)
    for j in max(i - 5, 0)..min(i + 6, 50) {
      next[j + 1] = (a[i] - b[j]).abs() <= 0.15 and (reached[j] or reached[j + 1] or next[j])
    }

    if not next.has(true) { return false }
    reached = next
  }

  reached[50]
}

test "the tests' own measures see through height, size and pace, and tell an arch from a dip" {
  tune = profile(classic())
  retold = profile(Call { start: 2, moves: [rise(7, 27), hold(20), break_down(3), fall(5, 30)] })
  dip = profile(Call { start: 19, moves: [fall(9, 40), rise(9, 40)] })
  expect can_be_traced_together(tune, retold) and correlation(tune, retold) > 0.9
  expect not can_be_traced_together(tune, dip) and correlation(tune, dip) < 0.0
}

test "a pack is filled, with no look-alikes, though the listener's misses change with every wolf" {
  set_time_limit(180s)
  var rng = random.new(each(0..30)), pack = List<Call>()
  for _ in 0..8 {
    ear = ear_missing(List.filled_by(4, _ => rng.between(-2, 8).clamp(0, 6)))
    call = fresh_call(edit rng, pack, ear)
    expect call is not none
    if call is some(found) { pack.push(found) }
  }

  profiles = pack.map(profile)
  for seat, later in profiles {
    for earlier in profiles[..seat] {
      expect not can_be_traced_together(later, earlier) and correlation(later, earlier) < 0.97
    }
  }
}

// Look-alikes are too rare for a few packs to show that they're refused, so this seeks them out.
test "calls that look alike are refused, even if their moves differ" {
  set_time_limit(120s)
  var rng = random.new(0), calls = List<Call>(), look_alikes = 0
  while calls.size < 500 {
    if propose(edit rng, rng.between(3, 6), Ear()) is some(call) { calls.push(call) }
  }

  profiles = calls.map(profile)
  for i, call in calls {
    for j, other in calls[..i] {
      if not can_be_traced_together(profiles[i], profiles[j]) { continue }
      if turns(call) != turns(other) { look_alikes += 1 }
      expect not stands_out(call, [other])
    }
  }

  expect look_alikes >= 30
}
