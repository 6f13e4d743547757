import random
import ./drawings {
  attempt_at, corners_drawn, corners_of_call, curved_and_straight, drawn_by_hand, through, traced,
  with_move_scaled,
}
import ./ear { features }
import ./samples { has_breaks_together }
import ./verdict { Verdict }

// Some calls for each size of middle move that a lesson has.
fn calls_around(middle: Kind) -> List<Call> {
  var rng = random.new(Int(middle))
  List.filled_by(120, index => pup_call(edit rng, middle, 3 + 2 * (index % 4), []))
}

fn middle_verdict(call: Call, line: [Int]) -> Verdict {
  attempt_at(call, traced(line, [])).review.notes[1].verdict
}

test "a pup's outer moves are every hold or slide that can be beside its middle move" {
  (middle, pairs) = each((Kind.rise, 4), (Kind.fall, 4), (Kind.break_up, 9), (Kind.break_down, 9))
  calls = calls_around(middle)
  expect Set.of(calls.map(call => (call.moves[0].kind, call.moves[2].kind))).size == pairs
  expect Set.of(calls.map(call => call.start)).size > 12
}

test "no pup sings two breaks together" {
  for call in calls_around(features[each(0..4)]) { expect not has_breaks_together(call.moves) }
}

test "an exact copy of a pup has its middle move ticked" {
  set_time_limit(120s)
  for call in calls_around(features[each(0..4)]) {
    for line in curved_and_straight(call) {
      expect (call, middle_verdict(call, line)) == (call, :caught)
    }
  }
}

test "a middle move that's drawn level or the wrong way is never ticked" {
  set_time_limit(120s)
  for call in calls_around(features[each(0..4)]) {
    for percent in [0, -100] {
      line = through(with_move_scaled(corners_of_call(call), 1, percent))
      expect (call, percent, middle_verdict(call, line) == :caught) == (call, percent, false)
    }
  }
}

test "a hand that's off by up to a fifth has its middle move ticked" {
  set_time_limit(120s)
  for seed, call in calls_around(features[each(0..4)]) {
    expect (call, middle_verdict(call, drawn_by_hand(call, seed))) == (call, :caught)
  }
}

// An arrow draws two semitones in eight ticks, or a break of six.
fn drawn_by_keys(call: Call) -> List<Int> {
  through(corners_drawn(call, (_, move) => {
    presses = if move.kind == :hold { move.ticks / 8 } else { move.semitones / 2 }
    (ticks, cents) = if move.kind.is_break { (1, 600) } else { (8 * presses, 200 * presses) }
    (ticks, cents * move.kind.direction)
  }))
}

test "the keys can catch a middle move of any size" {
  set_time_limit(120s)
  for call in calls_around(features[each(0..4)]) {
    expect (call, middle_verdict(call, drawn_by_keys(call))) == (call, :caught)
  }
}
