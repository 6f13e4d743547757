// A line with one rise, fall or break drawn the wrong way is blamed for that move, and no other.
import random
import test_tabs { css, role }
import ./call { Call }
import ./drawings {
  attempt_at, blames_only, cents_in, curved_and_straight, drawn_by_hand, gaps_in_holds,
  line_with_move_scaled, traced, with_late_landings,
}
import ./ear { Ear, features }
import ./playing { SilentSpeaker, corners_heard, last_played, name_of_step, review_on_page }
import ./pup { pup_call }
import ./review { Review }
import ./reviewer { review_line }
import ./samples {
  any_call, break_down, break_up, ear_missing, fall, has_breaks_together, hold, pack_of_calls, rise,
  turns_of,
}
import ./voice { Speaker }

fn ladder() -> Call {
  Call { start: 3, moves: [rise(4, 45), break_up(8), rise(7, 60)] }
}

test "a reversed break between two rises is the only miss, and the record and the next call follow"
    with test_tabs, Speaker = SilentSpeaker {} {
  tab = review_on_page(ladder(), [[(2, 1200), (47, 1600)], [(48, 800), (108, 1500)]])
  expect tab.texts(css(".remark")) == [
    "You drew 4 semitones in 1.8 s",
    "Reversed: you went down 8 semitones",
    "You drew 7 semitones in 2.4 s",
  ]
  expect tab.texts(css(".leftover")) == [] and tab.is_visible("Your pack 0 of 8")
  tab.click("Call another wolf")
  expect tab.is_visible(role(:img, "Break up: missed 1 of the last 1"))
  expect tab.is_visible(role(:img, "Rise: missed 0 of the last 2"))
  pitches = copy last_played()[0].pitches
  expect corners_heard()[1..]
      .count(((tick, pitch)) => name_of_step(pitch - pitches[tick - 1]) == "Break up")
    >= 2
}

test "the same break drawn as a slide is smoothed, and wins"
    with test_tabs, Speaker = SilentSpeaker {} {
  tab = review_on_page(ladder(), [[(2, 300), (42, 700), (54, 1500), (108, 2200)]])
  expect tab.texts(css(".remark"))[1].starts_with("Smoothed") and tab.count(css(".caught")) == 2
  expect tab.texts(css(".leftover")) == [] and tab.is_visible("Your pack 1 of 8")
}

test "the second of two breaks is reversed, and nothing comes after the last move"
    with test_tabs, Speaker = SilentSpeaker {} {
  call = Call { start: 10, moves: [hold(42), break_down(7), rise(7, 42), break_up(5), rise(4, 27)] }
  tab = review_on_page(call, [
    [(2, 1500), (44, 1500)],
    [(45, 800), (87, 1500)],
    [(88, 1000), (115, 1400)],
  ])
  expect tab.texts(css(".remark")) == [
    "You held for 1.7 s",
    "You drew 7 semitones",
    "You drew 7 semitones in 1.7 s",
    "Reversed: you went down 5 semitones",
    "You drew 4 semitones in 1.1 s",
  ]
  expect tab.texts(css(".leftover")) == [] and tab.is_visible("Your pack 0 of 8")
}

test "a reversed opening fall is the only miss" with test_tabs, Speaker = SilentSpeaker {} {
  call = Call { start: 15, moves: [fall(5, 33), break_down(5), rise(5, 54), fall(5, 23)] }
  tab = review_on_page(call, [[(2, 900), (35, 1400)], [(36, 900), (90, 1400), (113, 900)]])
  expect tab.texts(css(".remark")) == [
    "Reversed: you went up 5 semitones",
    "You drew 5 semitones",
    "You drew 5 semitones in 2.2 s",
    "You drew 5 semitones in 0.9 s",
  ]
  expect tab.texts(css(".leftover")) == [] and tab.is_visible("Your pack 0 of 8")
}

// Whether this move is the one miss and the others are ticked. It has to be marked reversed, unless
// it's a slide that has merged with one beside it.
fn blames_reversal(review: Review, reversed: Int) -> Bool {
  kinds = review.notes.map(note => note.move.kind)
  neighbors = [kinds.get(reversed - 1), kinds.get(reversed + 1)]
  has_merged = (kinds[reversed] == :rise and neighbors.has(:fall))
    or (kinds[reversed] == :fall and neighbors.has(:rise))
  (has_merged and blames_only(review, reversed))
    or blames_only(review, reversed, verdict: :reversed)
}

fn expect_each_reversal_is_blamed(call: Call, height: Int) {
  for reversed in turns_of(call) {
    for pitches in curved_and_straight(call) {
      line = line_with_move_scaled(call, pitches, reversed, -100)
      review = review_line(call, line.map(pitch => pitch + height))
      expect not review.is_good_copy()
      expect (call, reversed, blames_reversal(review, reversed)) == (call, reversed, true)
      expect (review.cuts[0], review.cuts[call.moves.size]) == (0, line.size - 1)

      // The distance is quoted in whole semitones.
      note = review.notes[reversed]
      if note.verdict == :reversed {
        expect (note.drawn_cents + cents_in(call.moves[reversed])).abs() < 50
      }
    }
  }
}

test "whichever move of a wolf's call is reversed, it alone is blamed, and no wolf is won" {
  set_time_limit(120s)
  (seed, ear) = (each(0..4), each(Ear(), ear_missing([0, 0, 3, 3])))
  for call in pack_of_calls(seed, ear) { expect_each_reversal_is_blamed(call, 437 * seed) }
}

test "whichever move of a pup's call is reversed, it alone is blamed" {
  set_time_limit(120s)
  middle = features[each(0..4)]
  var rng = random.new(Int(middle))
  for index in 0..60 {
    expect_each_reversal_is_blamed(pup_call(edit rng, middle, 3 + 2 * (index % 4), []), 0)
  }
}

test "whichever move of any call is reversed, it alone is blamed, and no wolf is won" (
  seed: u32,
  height: i16,
) {
  set_time_limit(120s)
  var rng = random.new(seed)
  call = any_call(edit rng)

  // Reversing one of two breaks together makes them a single break. composer.tests and pup.tests
  // check that no wolf or pup sings such a call.
  if not has_breaks_together(call.moves) { expect_each_reversal_is_blamed(call, height) }
}

test "a reversed move is the only one blamed, though the pen is lifted in the holds or lands late" {
  set_time_limit(120s)
  for call in pack_of_calls(each(0..4), ear_missing([0, 0, 3, 3])) {
    for reversed in turns_of(call) {
      line = line_with_move_scaled(call, call.contour(), reversed, -100)

      // Three gaps of three ticks still leave the longest call inside the sky.
      for (pitches, gaps) in [(line, gaps_in_holds(line, 12)), with_late_landings(line, 3)] {
        review = attempt_at(call, traced(pitches, gaps)).review
        expect blames_reversal(review, reversed) and not review.is_good_copy()
      }
    }
  }
}

test "a move that an unsteady hand reverses wins no wolf, and is nearly always the only one blamed" {
  set_time_limit(120s)
  var tries = 0, named = 0
  for seed in 0..10 {
    for call in pack_of_calls(seed, Ear()) {
      for reversed in turns_of(call) {
        review = review_line(call, drawn_by_hand(call, tries, reversed: reversed))
        expect not review.is_good_copy()
        tries += 1
        if blames_reversal(review, reversed) { named += 1 }
      }
    }
  }

  expect named * 100 >= tries * 98
}
