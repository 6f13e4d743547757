// A line that has just the call's moves is judged from corner to corner, however they're curved or
// sized.
import test_tabs { css, wait }
import ./call { Call }
import ./playing { SilentSpeaker, record, review_on_page, scores }
import ./samples { break_down, break_up, fall, hold, rise }
import ./voice { Speaker }

test "an exact break between two arcs is ticked, and the wolf joins"
    with test_tabs, Speaker = SilentSpeaker {} {
  call = Call { start: 10, moves: [rise(9, 48), break_down(4), rise(7, 60)] }
  tab = review_on_page(call, [
    [(2, 1000), (14, 1400), (26, 1675), (38, 1850), (50, 1900)],
    [(51, 1500), (66, 1800), (81, 2025), (96, 2150), (111, 2200)],
  ])
  expect tab.texts(css(".caught .remark"))
    == ["You drew 9 semitones in 1.9 s", "You drew 4 semitones", "You drew 7 semitones in 2.4 s"]
  expect scores(tab)[1..] == ["100", "100"] and tab.is_visible("Your pack 1 of 8")
  wait(1s)
  tab.click("Next wolf")
  expect record(tab) == ["Rise: missed 0 of the last 2", "Break down: missed 0 of the last 1"]
}

test "a fall that's too deep doesn't reverse the break before it"
    with test_tabs, Speaker = SilentSpeaker {} {
  call = Call { start: 5, moves: [rise(12, 60), break_up(5), fall(10, 48)] }
  tab = review_on_page(call, [[(2, 500), (62, 1700)], [(63, 2200), (111, 200)]])
  expect tab.texts(css(".caught .remark"))
    == ["You drew 12 semitones in 2.4 s", "You drew 5 semitones", "You drew 20 semitones in 1.9 s"]
  tab.reload()
  expect record(tab) == [
    "Rise: missed 0 of the last 1",
    "Fall: missed 0 of the last 1",
    "Break up: missed 0 of the last 1",
  ]
}

fn zigzag() -> Call {
  Call { start: 12, moves: [rise(10, 22), fall(5, 22), rise(5, 22), hold(42)] }
}

test "a first rise of half its size is ticked, with the rest"
    with test_tabs, Speaker = SilentSpeaker {} {
  tab = review_on_page(zigzag(), [[(2, 1200), (24, 1700), (46, 1200), (68, 1700), (110, 1700)]])
  slide = "You drew 5 semitones in 0.9 s"
  expect tab.texts(css(".caught .remark")) == [slide, slide, slide, "You held for 1.7 s"]
  expect tab.texts(css(".leftover")) == []
}

test "a first rise that's far too small is the only miss"
    with test_tabs, Speaker = SilentSpeaker {} {
  tab = review_on_page(zigzag(), [[(2, 1500), (24, 1700), (46, 1200), (68, 1700), (110, 1700)]])
  expect tab.texts(css(".remark"))[0] == "Flattened: you drew little or none of it"
  expect tab.texts(css(".caught strong")) == ["Fall", "Rise", "Hold"]
}

test "a small last rise is ticked, and isn't an addition"
    with test_tabs, Speaker = SilentSpeaker {} {
  call = Call { start: 19, moves: [fall(4, 56), hold(27), rise(7, 27)] }
  tab = review_on_page(call, [[(2, 1500), (54, 900), (89, 900), (103, 1350)]])
  expect tab.texts(css(".caught .remark"))
    == ["You drew 6 semitones in 2.1 s", "You held for 1.4 s", "You drew 5 semitones in 0.6 s"]
  expect tab.texts(css(".leftover")) == []
}
