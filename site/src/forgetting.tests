// A line with one rise, fall or break left out is blamed for that move, and for no other.
import test_tabs { css, role }
import ./call { Call }
import ./playing { SilentSpeaker, review_on_page }
import ./samples { break_down, break_up, classic, fall, hold, rise }
import ./voice { Speaker }

const flattened = "Flattened: you drew little or none of it"

test "a last fall that's left out is the only miss, and the record and the next call follow"
    with test_tabs, Speaker = SilentSpeaker {} {
  call = Call { start: 3, moves: [rise(7, 20), hold(28), rise(9, 28), fall(12, 28)] }
  tab = review_on_page(call, [[(2, 300), (22, 1000), (50, 1000), (78, 1900)]])
  expect tab.texts(css(".remark")) == [
    "You drew 7 semitones in 0.8 s",
    "You held for 1.1 s",
    "You drew 9 semitones in 1.1 s",
    flattened,
  ]
  expect tab.is_visible("Your pack 0 of 8")
  tab.click("Call another wolf")
  expect tab.texts(css(".advice"))
    == ["Lately you’ve flattened falls, so each new wolf sings at least two."]
  expect tab.is_visible(role(:img, "Rise: missed 0 of the last 2"))
  expect tab.is_visible(role(:img, "Fall: missed 1 of the last 1"))
}

test "a first rise that's left out is the only miss" with test_tabs, Speaker = SilentSpeaker {} {
  call = Call { start: 10, moves: [rise(9, 20), fall(4, 20), rise(7, 34), fall(10, 41)] }
  tab = review_on_page(call, [[(2, 1900), (22, 1500), (56, 2200), (97, 1200)]])
  expect tab.texts(css(".remark")) == [
    flattened,
    "You drew 4 semitones in 0.8 s",
    "You drew 7 semitones in 1.4 s",
    "You drew 10 semitones in 1.6 s",
  ]
  expect tab.is_visible("Your pack 0 of 8")
}

test "a fall that's left out before a break is the only miss"
    with test_tabs, Speaker = SilentSpeaker {} {
  call = Call { start: 12, moves: [hold(17), fall(7, 31), break_up(5), hold(27), fall(7, 31)] }
  tab = review_on_page(call, [[(2, 1200), (19, 1200)], [(20, 1700), (47, 1700), (78, 1000)]])
  expect tab.texts(css(".remark")) == [
    "You held for 0.7 s",
    flattened,
    "You drew 5 semitones",
    "You held for 1.1 s",
    "You drew 7 semitones in 1.2 s",
  ]
  expect tab.is_visible("Your pack 0 of 8")
}

test "a fall that's only small is ticked, and wins" with test_tabs, Speaker = SilentSpeaker {} {
  call = Call { start: 7, moves: [rise(10, 36), fall(5, 36), rise(7, 36)] }
  tab = review_on_page(call, [[(2, 700), (38, 1700), (74, 1400), (110, 2100)]])
  expect tab.count(css(".caught")) == 3 and tab.is_visible("Your pack 1 of 8")
}

test "a break that's left out between two holds is the only miss, and wins no wolf"
    with test_tabs, Speaker = SilentSpeaker {} {
  call = Call { start: 3, moves: [rise(7, 31), hold(17), break_up(5), hold(31), rise(7, 31)] }
  tab = review_on_page(call, [[(2, 300), (33, 1000), (81, 1000), (112, 1700)]])
  expect tab.texts(css(".remark")) == [
    "You drew 7 semitones in 1.2 s",
    "You held for 0.7 s",
    flattened,
    "You held for 1.2 s",
    "You drew 7 semitones in 1.2 s",
  ]
  expect tab.is_visible("Your pack 0 of 8")
  tab.click("Call another wolf")
  expect tab.texts(css(".advice"))
    == ["Lately you’ve flattened upward breaks, so each new wolf sings at least two."]
}

test "a break that's left out before a fall is the only miss, and wins no wolf"
    with test_tabs, Speaker = SilentSpeaker {} {
  call = Call { start: 10, moves: [rise(7, 54), break_down(5), fall(9, 54)] }
  tab = review_on_page(call, [[(2, 1000), (56, 1700), (110, 800)]])
  expect tab.texts(css(".remark"))
    == ["You drew 7 semitones in 2.2 s", flattened, "You drew 9 semitones in 2.2 s"]
  expect tab.is_visible("Your pack 0 of 8")
}

test "a break that's drawn as a slide is smoothed, and wins"
    with test_tabs, Speaker = SilentSpeaker {} {
  tab = review_on_page(classic(), [[(2, 700), (32, 1700), (61, 1700), (73, 1200), (113, 500)]])
  expect tab.texts(css(".remark"))[2].starts_with("Smoothed")
  expect tab.count(css(".caught")) == 3 and tab.is_visible("Your pack 1 of 8")
}
