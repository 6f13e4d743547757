// A line with one rise or fall drawn level is blamed for that move, and for no other.
import random
import test_tabs { css, role }
import ./call { Call }
import ./drawings {
  blames_only, curved_and_straight, drawn_by_hand, line_with_move_scaled, verdicts,
}
import ./ear { Ear }
import ./playing { SilentSpeaker, corners_heard, last_played, name_of_step, review_on_page }
import ./reviewer { review_line }
import ./samples { any_call, break_up, classic, fall, hold, pack_of_calls, rise, slides_of }
import ./voice { Speaker }

test "a level rise before a break is the only miss, and the record and the next call follow"
    with test_tabs, Speaker = SilentSpeaker {} {
  call = Call { start: 3, moves: [rise(12, 35), break_up(7), fall(5, 46), hold(24)] }
  tab = review_on_page(call, [[(2, 800), (37, 800)], [(38, 1500), (84, 1000), (108, 1000)]])
  expect tab.texts(css(".remark")) == [
    "Flattened: you drew little or none of it",
    "You drew 7 semitones",
    "You drew 5 semitones in 1.8 s",
    "You held for 1.0 s",
  ]
  tab.click("Call another wolf")
  expect tab.texts(css(".advice"))
    == ["Lately you’ve flattened rises, so each new wolf sings at least two."]
  expect tab.is_visible(role(:img, "Rise: missed 1 of the last 1"))
  expect tab.is_visible(role(:img, "Break up: missed 0 of the last 1"))
  pitches = copy last_played()[0].pitches
  expect corners_heard()[1..]
      .count(((tick, pitch)) => name_of_step(pitch - pitches[tick - 1]) == "Rise")
    >= 2
}

test "one rise doesn't pass for two, and wins no wolf" with test_tabs, Speaker = SilentSpeaker {} {
  call = Call { start: 12, moves: [rise(5, 33), hold(19), rise(5, 33), hold(19)] }
  tab = review_on_page(call, [[(2, 1000), (54, 1000), (87, 1500), (106, 1500)]])
  expect tab.texts(css(".remark")) == [
    "Flattened: you drew little or none of it",
    "You held for 0.8 s",
    "You drew 5 semitones in 1.3 s",
    "You held for 0.8 s",
  ]
  expect tab.is_visible("Your pack 0 of 8")
}

test "a level start is only a lead-in if every move follows it"
    with test_tabs, Speaker = SilentSpeaker {} {
  tab = review_on_page(classic(), [
    [(2, 700), (12, 700), (42, 1700), (71, 1700)],
    [(72, 1200), (112, 500)],
  ])
  expect tab.count(css(".caught")) == 4 and tab.is_visible("Your pack 1 of 8")
}

fn dip() -> Call {
  Call { start: 10, moves: [fall(5, 47), break_up(5), rise(12, 59)] }
}

test "a last rise that's level is flattened" {
  expect verdicts(dip(), [(2, 1000), (49, 500), (50, 1000), (109, 1000)], lifts: [48])
    == [:caught, :caught, :flattened]
}

test "a last rise that falls is reversed, and not flattened" {
  expect verdicts(dip(), [(2, 1500), (49, 1000), (50, 1500), (109, 300)], lifts: [48])
    == [:caught, :caught, :reversed]
}

test "a level rise that runs on into a hold is flattened" {
  call = Call {
    start: 7,
    moves: [rise(12, 19), hold(26), fall(7, 26), hold(16), break_up(5), fall(5, 26)],
  }

  corners = [(2, 1500), (47, 1500), (73, 800), (89, 800), (90, 1300), (116, 800)]
  expect verdicts(call, corners, lifts: [88])
    == [:flattened, :caught, :caught, :caught, :caught, :caught]
}

test "a level fall between two holds is flattened" {
  call = Call { start: 22, moves: [hold(31), fall(7, 19), hold(19), fall(12, 25), hold(19)] }
  expect verdicts(call, [(2, 1700), (71, 1700), (96, 500), (115, 500)])
    == [:caught, :flattened, :caught, :caught, :caught]
}

test "a rise that's nearly level is flattened" {
  call = Call { start: 7, moves: [rise(10, 36), fall(5, 36), rise(7, 36)] }
  expect verdicts(call, [(2, 1100), (38, 1200), (74, 700), (110, 1400)])
    == [:flattened, :caught, :caught]
}

// Each slide in turn is drawn level, with the others curved like the wolf's and then straight.
fn expect_each_level_slide_is_blamed(call: Call, height: Int) {
  for level in slides_of(call) {
    for pitches in curved_and_straight(call) {
      line = line_with_move_scaled(call, pitches, level, 0)
      expect blames_only(review_line(call, line.map(pitch => pitch + height)), level)
    }
  }
}

test "whichever slide of a wolf's call is drawn level, it alone is blamed" {
  set_time_limit(120s)
  seed = each(0..6)
  for call in pack_of_calls(seed, Ear()) { expect_each_level_slide_is_blamed(call, 437 * seed) }
}

test "whichever slide of any call is drawn level, it alone is blamed" (seed: u32, height: i16) {
  set_time_limit(120s)
  var rng = random.new(seed)
  expect_each_level_slide_is_blamed(any_call(edit rng), height)
}

test "a slide that an unsteady hand draws nearly level is nearly always the only one blamed" {
  set_time_limit(120s)
  var tries = 0, named = 0
  for seed in 0..8 {
    for call in pack_of_calls(seed, Ear()) {
      for level in slides_of(call) {
        review = review_line(call, drawn_by_hand(call, tries, level: level))
        expect not review.is_good_copy()
        tries += 1
        if blames_only(review, level) { named += 1 }
      }
    }
  }

  expect named * 100 >= tries * 98
}

test "a level lead-in or tail isn't taken for a flattened move" {
  set_time_limit(120s)
  (seed, ticks) = (each(0..4), each(10, 25))
  for index, call in pack_of_calls(seed, Ear()) {
    line = drawn_by_hand(call, seed + index)
    (lead_in, tail) = (List.filled(ticks, line[0]), List.filled(ticks, line[line.size - 1]))
    for drawing in [lead_in + line, line + tail] {
      expect not review_line(call, drawing).notes.any(note => note.verdict.is_miss)
    }
  }
}
