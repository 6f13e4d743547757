import ./call { Move }
import ./samples { break_down, break_up, ear_after, fall, hold, rise }

test "a new ear has no weakness" { expect Ear().weakness() is none }

test "the weakness is the feature with the largest share of misses" {
  ear = ear_after([
    (rise(5, 20), :reversed),
    (rise(5, 20), :flattened),
    (rise(5, 20), :caught),
    (break_up(5), :flattened),
  ])
  expect ear.percent_missed(:rise) == 66 and ear.weakness() == :break_up
}

test "only flattening and reversing are misses" {
  ear = ear_after([(break_up(5), :smoothed), (fall(5, 20), :jumped), (hold(20), :drifted)])
  expect ear.weakness() is none
}

test "a miss stops being a weakness, and is then forgotten" {
  miss: List<(Move, Verdict)> = [(fall(5, 20), :reversed)]
  hit = (fall(5, 20), Verdict.caught)
  expect ear_after(miss + List.filled(2, hit)).weakness() == :fall
  expect ear_after(miss + List.filled(3, hit)).weakness() is none
  expect ear_after(miss + List.filled(5, hit)).verdicts(:fall).has(:reversed)
  expect ear_after(miss + List.filled(6, hit)).verdicts(:fall) == List.filled(6, Verdict.caught)
}

test "the record is the last six verdicts on each move, as a plain list would have it" (
  rounds: List<List<(Kind, Verdict)>>,
) {
  var ear = Ear(), history = List<(Kind, Verdict)>()
  for round in rounds + rounds + rounds {
    ear.learn(round.map(((kind, verdict)) => Note {
      move: [rise(5, 20), fall(5, 20), break_up(5), break_down(5), hold(20)][Int(kind)],
      verdict,
      drawn_cents: 0,
      drawn_ticks: 1,
    }))

    history += round
    for kind in Kind.all {
      verdicts = history.filter(past => past.0 == kind and kind != :hold).map(past => past.1)
      expect ear.verdicts(kind) == verdicts[max(verdicts.size - 6, 0)..]
    }
  }
}
