// A line with one rise, fall or break drawn the wrong way is blamed for that move, and no other.
import test_tabs { css, role }
import ./call { Call }
import ./playing { SilentSpeaker, corners_heard, last_played, name_of_step, review_on_page }
import ./samples { break_down, break_up, fall, hold, rise }
import ./voice { Speaker }

fn ladder() -> Call {
  Call { start: 3, moves: [rise(4, 45), break_up(8), rise(7, 60)] }
}

test "a reversed break between two rises is the only miss, and the record and the next call follow"
    with test_tabs, Speaker = SilentSpeaker {} {
  tab = review_on_page(ladder(), [[(2, 1200), (47, 1600)], [(48, 800), (108, 1500)]])
  expect tab.texts(css(".remark")) == [
    "You drew 4 semitones in 1.8 s",
    "Reversed: you went down 8 semitones",
    "You drew 7 semitones in 2.4 s",
  ]
  expect tab.texts(css(".leftover")) == [] and tab.is_visible("Your pack 0 of 8")
  tab.click("Call another wolf")
  expect tab.is_visible(role(:img, "Break up: missed 1 of the last 1"))
  expect tab.is_visible(role(:img, "Rise: missed 0 of the last 2"))
  pitches = copy last_played()[0].pitches
  expect corners_heard()[1..]
      .count(((tick, pitch)) => name_of_step(pitch - pitches[tick - 1]) == "Break up")
    >= 2
}

test "the same break drawn as a slide is smoothed, and wins"
    with test_tabs, Speaker = SilentSpeaker {} {
  tab = review_on_page(ladder(), [[(2, 300), (42, 700), (54, 1500), (108, 2200)]])
  expect tab.texts(css(".remark"))[1].starts_with("Smoothed") and tab.count(css(".caught")) == 2
  expect tab.texts(css(".leftover")) == [] and tab.is_visible("Your pack 1 of 8")
}

test "the second of two breaks is reversed, and nothing comes after the last move"
    with test_tabs, Speaker = SilentSpeaker {} {
  call = Call { start: 10, moves: [hold(42), break_down(7), rise(7, 42), break_up(5), rise(4, 27)] }
  tab = review_on_page(call, [
    [(2, 1500), (44, 1500)],
    [(45, 800), (87, 1500)],
    [(88, 1000), (115, 1400)],
  ])
  expect tab.texts(css(".remark")) == [
    "You held for 1.7 s",
    "You drew 7 semitones",
    "You drew 7 semitones in 1.7 s",
    "Reversed: you went down 5 semitones",
    "You drew 4 semitones in 1.1 s",
  ]
  expect tab.texts(css(".leftover")) == [] and tab.is_visible("Your pack 0 of 8")
}

test "a reversed opening fall is the only miss" with test_tabs, Speaker = SilentSpeaker {} {
  call = Call { start: 15, moves: [fall(5, 33), break_down(5), rise(5, 54), fall(5, 23)] }
  tab = review_on_page(call, [[(2, 900), (35, 1400)], [(36, 900), (90, 1400), (113, 900)]])
  expect tab.texts(css(".remark")) == [
    "Reversed: you went up 5 semitones",
    "You drew 5 semitones",
    "You drew 5 semitones in 2.2 s",
    "You drew 5 semitones in 0.9 s",
  ]
  expect tab.texts(css(".leftover")) == [] and tab.is_visible("Your pack 0 of 8")
}
