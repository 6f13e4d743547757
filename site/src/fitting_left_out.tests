// A line with one rise, fall or break left out is blamed for that move, and for no other.
import random
import test_tabs { css, role }
import ./call { Call }
import ./drawings {
  attempt_at, blames_only, cents_in, corners_drawn, curved_and_straight, drawn_by_hand,
  gaps_in_holds, through, traced,
}
import ./ear { Ear }
import ./playing { SilentSpeaker, forgotten_break, review_on_page }
import ./review { shortest_drawing }
import ./reviewer { review_line }
import ./samples {
  any_call, break_down, break_up, classic, climbing, ear_missing, fall, has_breaks_together, hold,
  pack_of_calls, rise, turns_of,
}
import ./voice { Speaker }

const flattened = "Flattened: you drew little or none of it"

test "a last fall that's left out is the only miss, and the record and the next call follow"
    with test_tabs, Speaker = SilentSpeaker {} {
  call = Call { start: 3, moves: [rise(7, 20), hold(28), rise(9, 28), fall(12, 28)] }
  tab = review_on_page(call, [[(2, 300), (22, 1000), (50, 1000), (78, 1900)]])
  expect tab.texts(css(".remark")) == [
    "You drew 7 semitones in 0.8 s",
    "You held for 1.1 s",
    "You drew 9 semitones in 1.1 s",
    flattened,
  ]
  expect tab.is_visible("Your pack 0 of 8")
  tab.click("Call another wolf")
  expect tab.texts(css(".advice"))
    == ["Lately you’ve flattened falls, so each new wolf sings at least two."]
  expect tab.is_visible(role(:img, "Rise: missed 0 of the last 2"))
  expect tab.is_visible(role(:img, "Fall: missed 1 of the last 1"))
}

test "a first rise that's left out is the only miss" with test_tabs, Speaker = SilentSpeaker {} {
  call = Call { start: 10, moves: [rise(9, 20), fall(4, 20), rise(7, 34), fall(10, 41)] }
  tab = review_on_page(call, [[(2, 1900), (22, 1500), (56, 2200), (97, 1200)]])
  expect tab.texts(css(".remark")) == [
    flattened,
    "You drew 4 semitones in 0.8 s",
    "You drew 7 semitones in 1.4 s",
    "You drew 10 semitones in 1.6 s",
  ]
  expect tab.is_visible("Your pack 0 of 8")
}

test "a fall that's left out before a break is the only miss"
    with test_tabs, Speaker = SilentSpeaker {} {
  call = Call { start: 12, moves: [hold(17), fall(7, 31), break_up(5), hold(27), fall(7, 31)] }
  tab = review_on_page(call, [[(2, 1200), (19, 1200)], [(20, 1700), (47, 1700), (78, 1000)]])
  expect tab.texts(css(".remark")) == [
    "You held for 0.7 s",
    flattened,
    "You drew 5 semitones",
    "You held for 1.1 s",
    "You drew 7 semitones in 1.2 s",
  ]
  expect tab.is_visible("Your pack 0 of 8")
}

test "a fall that's only small is ticked, and wins" with test_tabs, Speaker = SilentSpeaker {} {
  call = Call { start: 7, moves: [rise(10, 36), fall(5, 36), rise(7, 36)] }
  tab = review_on_page(call, [[(2, 700), (38, 1700), (74, 1400), (110, 2100)]])
  expect tab.count(css(".caught")) == 3 and tab.is_visible("Your pack 1 of 8")
}

test "a break that's left out between two holds is the only miss, and wins no wolf"
    with test_tabs, Speaker = SilentSpeaker {} {
  tab = review_on_page(climbing(), [forgotten_break])
  expect tab.texts(css(".remark")) == [
    "You drew 7 semitones in 1.2 s",
    "You held for 0.7 s",
    flattened,
    "You held for 1.2 s",
    "You drew 7 semitones in 1.2 s",
  ]
  expect tab.is_visible("Your pack 0 of 8")
  tab.click("Call another wolf")
  expect tab.texts(css(".advice"))
    == ["Lately you’ve flattened upward breaks, so each new wolf sings at least two."]
}

test "a break that's left out before a fall is the only miss, and wins no wolf"
    with test_tabs, Speaker = SilentSpeaker {} {
  call = Call { start: 10, moves: [rise(7, 54), break_down(5), fall(9, 54)] }
  tab = review_on_page(call, [[(2, 1000), (56, 1700), (110, 800)]])
  expect tab.texts(css(".remark"))
    == ["You drew 7 semitones in 2.2 s", flattened, "You drew 9 semitones in 2.2 s"]
  expect tab.is_visible("Your pack 0 of 8")
}

test "a break that's drawn as a slide is smoothed, and wins"
    with test_tabs, Speaker = SilentSpeaker {} {
  tab = review_on_page(classic(), [[(2, 700), (32, 1700), (61, 1700), (73, 1200), (113, 500)]])
  expect tab.texts(css(".remark"))[2].starts_with("Smoothed")
  expect tab.count(css(".caught")) == 3 and tab.is_visible("Your pack 1 of 8")
}

// Whether what's left without this move begins or ends with a break, or has two together.
fn leaves_a_guess(call: Call, left_out: Int) -> Bool {
  rest = call.moves[..left_out] + call.moves[left_out + 1..]
  rest[0].kind.is_break or rest[rest.size - 1].kind.is_break or has_breaks_together(rest)
}

fn without_stretch(pitches: [Int], from: Int, to: Int) -> List<Int> {
  pitches[..from] + pitches[to..].map(pitch => pitch - pitches[to] + pitches[from])
}

fn expect_each_forgotten_move_is_blamed(call: Call, height: Int) {
  joints = call.joints()
  for left_out in turns_of(call) {
    for pitches in curved_and_straight(call) {
      line = without_stretch(pitches, joints[left_out], joints[left_out + 1])
      if line.size < shortest_drawing { continue }
      review = review_line(call, line.map(pitch => pitch + height))
      expect not review.is_good_copy()
      expect blames_only(review, left_out) or leaves_a_guess(call, left_out)
    }
  }
}

test "whichever move of a wolf's call is left out, it alone is blamed, and no wolf is won" {
  set_time_limit(120s)
  (seed, ear) = (each(0..4), each(Ear(), ear_missing([0, 0, 3, 3])))
  for call in pack_of_calls(seed, ear) { expect_each_forgotten_move_is_blamed(call, 437 * seed) }
}

test "whichever move of any call is left out, it alone is blamed, and no wolf is won" (
  seed: u32,
  height: i16,
) {
  set_time_limit(120s)
  var rng = random.new(seed)
  expect_each_forgotten_move_is_blamed(any_call(edit rng), height)
}

test "a move that an unsteady hand leaves out is nearly always the only one blamed" {
  set_time_limit(120s)
  var tries = 0, named = 0, won = 0
  for seed in 0..10 {
    for call in pack_of_calls(seed, Ear()) {
      for left_out in turns_of(call).filter(index => not leaves_a_guess(call, index)) {
        review = review_line(call, drawn_by_hand(call, tries, left_out: left_out))
        tries += 1
        if blames_only(review, left_out) { named += 1 }
        if review.is_good_copy() { won += 1 }
      }
    }
  }

  expect named * 100 >= tries * 96 and won * 100 <= tries
}

// Draws a call straight and true, but gives one move this many ticks and this percentage of its
// size.
fn redrawn(call: Call, changed: Int, ticks: Int, percent: Int) -> List<Int> {
  through(corners_drawn(call, (index, move) => if index == changed {
    (ticks, cents_in(move, percent: percent))
  } else {
    (move.ticks, cents_in(move))
  }))
}

test "a move that's half its size, or a break that's a slide, is never taken for a forgotten one" {
  set_time_limit(120s)
  for call in pack_of_calls(each(0..4), ear_missing([0, 0, 3, 3])) {
    for index in turns_of(call) {
      move = call.moves[index]
      small = review_line(call, redrawn(call, index, move.ticks, 50))
      expect small.left_out is none
      if not move.kind.is_break { continue }
      for ticks in [8, 14, 20] {
        review = review_line(call, redrawn(call, index, ticks, 100))
        expect review.notes[index].verdict == :smoothed and review.is_good_copy()
      }
    }
  }
}

test "a break that's left out is the only miss though the pen is lifted for a hold"
    with test_tabs, Speaker = SilentSpeaker {} {
  call = Call { start: 10, moves: [rise(7, 40), hold(13), break_down(5), fall(9, 54)] }
  tab = review_on_page(call, [[(2, 1000), (42, 1700)], [(55, 1700), (109, 800)]])
  expect tab.texts(css(".remark")) == [
    "You drew 7 semitones in 1.6 s",
    "You held for 0.5 s",
    flattened,
    "You drew 9 semitones in 2.2 s",
  ]
  expect tab.is_visible("Your pack 0 of 8")
}

test "wherever the pen is lifted in the holds, the move that's left out is the only one blamed" {
  set_time_limit(120s)
  for call in pack_of_calls(each(0..6), Ear()) {
    (sung, joints) = (call.contour(), call.joints())
    for left_out in turns_of(call).filter(index => not leaves_a_guess(call, index)) {
      line = without_stretch(sung, joints[left_out], joints[left_out + 1])
      for gap in [2, 12] {
        review = attempt_at(call, traced(line, gaps_in_holds(line, gap))).review
        expect blames_only(review, left_out) and not review.is_good_copy()
      }
    }
  }
}

test "a last rise that's left out is the only miss though the pen comes down late after a break" {
  moves = [rise(10, 26), break_up(4), fall(12, 17), hold(22), fall(4, 26), rise(7, 17)]
  line = through([(0, 0), (26, 1000), (35, 1000), (36, 1400), (53, 200), (75, 200), (101, -200)])
  ink = traced(line, List.filled_by(9, index => 27 + index))
  expect blames_only(attempt_at(Call { start: 5, moves }, ink).review, 5)
}
