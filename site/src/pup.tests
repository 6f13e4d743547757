import random
import ./ear { features }
import ./samples { attempt_at, curved_and_straight, drawn_by_hand, through, traced }
import ./verdict { Verdict }

// Some calls for each size of middle move that a lesson has.
fn calls_around(middle: Kind) -> List<Call> {
  var rng = random.new(Int(middle))
  List.filled_by(120, index => pup_call(edit rng, middle, 3 + 2 * (index % 4), []))
}

fn middle_verdict(call: Call, line: [Int]) -> Verdict {
  attempt_at(call, traced(line, [])).review.notes[1].verdict
}

test "a pup's outer moves are every hold or slide that can be beside its middle move" {
  (middle, pairs) = each((Kind.rise, 4), (Kind.fall, 4), (Kind.break_up, 9), (Kind.break_down, 9))
  calls = calls_around(middle)
  expect Set.of(calls.map(call => (call.moves[0].kind, call.moves[2].kind))).size == pairs
  expect Set.of(calls.map(call => call.start)).size > 12
}

test "an exact copy of a pup has its middle move ticked" {
  set_time_limit(120s)
  for call in calls_around(features[each(0..4)]) {
    for line in curved_and_straight(call) {
      expect (call, middle_verdict(call, line)) == (call, :caught)
    }
  }
}

test "a middle move that's drawn level or the wrong way is never ticked" {
  set_time_limit(120s)
  for call in calls_around(features[each(0..4)]) {
    (sung, joints) = (call.contour(), call.joints())
    change = sung[joints[2]] - sung[joints[1]]
    for lost in [change, 2 * change] {
      corners = joints.map(tick => (tick, sung[tick] - if tick > joints[1] { lost } else { 0 }))
      expect (call, lost, middle_verdict(call, through(corners)) == :caught) == (call, lost, false)
    }
  }
}

test "a hand that's off by up to a fifth has its middle move ticked" {
  set_time_limit(120s)
  for seed, call in calls_around(features[each(0..4)]) {
    expect (call, middle_verdict(call, drawn_by_hand(call, seed))) == (call, :caught)
  }
}

// An arrow draws two semitones in eight ticks, or a break of six.
fn drawn_by_keys(call: Call) -> List<Int> {
  var corners: List<(Int, Int)> = [(0, 1000)]
  for move in call.moves {
    (tick, pitch) = corners[corners.size - 1]
    presses = if move.kind == :hold { move.ticks / 8 } else { move.semitones / 2 }
    (ticks, cents) = if move.kind.is_break { (1, 600) } else { (8 * presses, 200 * presses) }
    corners.push((tick + ticks, pitch + cents * move.kind.direction))
  }

  through(corners)
}

test "the keys can catch a middle move of any size" {
  set_time_limit(120s)
  for call in calls_around(features[each(0..4)]) {
    expect (call, middle_verdict(call, drawn_by_keys(call))) == (call, :caught)
  }
}
