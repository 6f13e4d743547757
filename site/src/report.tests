import test_tabs { BrowserTab, css, wait }
import ./call { Call }
import ./drawings { through }
import ./playing {
  SilentSpeaker, answer, draw, last_played, line, point, prompt, ready_to_draw, reversed_break,
  scores, tarns_corners,
}
import ./samples { classic, fall, hold, rise, soaring }
import ./voice { Speaker, Voice }

with test_tabs, Speaker = SilentSpeaker {}

test "the review lists the call's moves in order, beside what was drawn" {
  tab = ready_to_draw()
  tab.set_reduced_motion(true)
  corners = [(0, 700), (20, 1500), (59, 1500), (60, 1100), (100, 600)]
  answer(tab, corners)
  expect last_played() == [Voice { singer: :listener, pitches: through(corners) }]
  expect tab.texts(css(".sung")) == [
    "Rise 10 semitones in 1.2 s",
    "Hold 1.2 s",
    "Break down 5 semitones",
    "Fall 7 semitones in 1.6 s",
  ]
  expect tab.texts(css(".remark")) == [
    "You drew 8 semitones in 0.8 s",
    "You held for 1.6 s",
    "You drew 4 semitones",
    "You drew 5 semitones in 1.6 s",
  ]

  // It covers 9 of the call's 12 semitones, and two of its moves are each a tenth of the call out.
  expect tab.texts(css(".scores > div"))[1..] == ["Range 75 needs 50", "Timing 80 needs 50"]
  bar = tab.bounding_boxes(css(".bar"))[1]
  expect (100.0 * tab.bounding_boxes(css(".fill"))[1].width / bar.width).round() == 75.0
  expect tab.count(css(".leftover")) == 0
  expect prompt(tab) == "Tarn knows that song, and joins your pack."
}

test "a drawing scores the same at any height, even off the top of the sky" {
  tab = ready_to_draw()
  answer(tab, reversed_break)
  at_pitch = scores(tab)
  tab.click("Try again")
  wait(5s)
  answer(tab, reversed_break, raised_by: 437)
  expect scores(tab) == at_pitch
}

// Two shaky strokes that fall between whole cents, one that's taken back, and a key to finish.
fn answer_shakily(tab: BrowserTab, units_up: F64) -> (List<Int>, List<Text>) {
  for stroke in [
    [(43.0, 400.3), (170.0, 311.11), (281.0, 203.5), (509.0, 198.27)],
    [(60.0, 450.0), (200.0, 440.0), (300.0, 430.0), (400.0, 420.0)],
    [(521.0, 301.9), (600.0, 322.46), (707.0, 380.7), (790.0, 419.04)],
  ] {
    for index, (x, y) in stroke {
      tab.point_at(css("#sky"), x, y - units_up)
      if index == 0 { tab.pointer_down() }
    }

    tab.pointer_up()
    if stroke[0].0 == 60.0 { tab.click("Undo") }
  }

  tab.press_in(css("#sky"), "shift+up")
  tab.click("Howl back")
  pitches = copy last_played()[0].pitches
  (pitches.map(pitch => pitch - pitches[0]), tab.texts(css(".score, .remark, .leftover")))
}

test "a shaky drawing is rounded alike at any height, and gets the same review" {
  set_time_limit(120s)
  tab = ready_to_draw(call: soaring())
  tab.set_reduced_motion(true)
  at_pitch = answer_shakily(tab, 0.0)
  expect at_pitch.0.size == 96 and at_pitch.1.size >= 7
  for units_up in [0.13, 77.31, 250.07] {
    wait(1s)
    tab.click("Try again")
    wait(5s)
    expect answer_shakily(tab, units_up) == at_pitch
  }
}

test "the right shape wins the wolf though its top is off the sky" {
  tab = ready_to_draw()
  answer(tab, tarns_corners, raised_by: each(0, 903))

  // Straight lines stray from the swoops by 1.3% on average and 11% in all, which costs three
  // points.
  expect scores(tab) == ["97", "100", "100"] and tab.is_visible("Next wolf")
}

test "a reversed break is named, and trying again starts the same call on a blank sky" {
  tab = ready_to_draw()
  answer(tab, reversed_break)
  expect tab.texts(css(".missed .words > span"))
    == ["Break down 5 semitones", "Reversed: you went up 5 semitones"]
  expect tab.texts(css(".short dt")) == ["Shape"]
  expect prompt(tab) == "Tarn tilts an ear. That wasn’t quite the shape."
  tab.click("Try again")
  expect last_played()[0].pitches == classic().contour()
  expect line(tab, "drawing") == "" and tab.is_disabled("Undo") and scores(tab) == []
}

test "a hold with a swoop in it isn't ticked, though it ends where it began" {
  tab = ready_to_draw(call: Call { start: 15, moves: [fall(9, 40), hold(22), rise(9, 49)] })
  tab.set_reduced_motion(true)
  answer(tab, [(0, 1500), (40, 600), (51, 1000), (62, 600), (111, 1500)])
  expect tab.texts(css(".remark"))[1] == "Drifted: you went up 3 semitones"
}

test "a wolf that's too hard can be swapped for another" {
  tab = ready_to_draw()
  answer(tab, [(0, 700), (30, 1100), (59, 1100), (60, 900), (100, 620)])
  expect prompt(tab) == "The shape is there, but the range isn’t Tarn’s."
  tab.click("Call another wolf")
  expect last_played()[0].singer == :caller and last_played()[0].pitches != classic().contour()
}

test "a double click on Howl back doesn't skip the review" {
  tab = ready_to_draw()
  draw(tab, [(5, 700), (100, 700)])
  tab.double_click("Howl back")
  expect tab.is_visible("Try again")
}

test "flourishes at each end are pointed out and cost shape, but no move is blamed" {
  tab = ready_to_draw()
  answer(tab, [(0, 1500), (8, 700), (38, 1700), (67, 1700), (68, 1200), (108, 500), (116, 1300)])
  expect tab.texts(css(".leftover")) == [
    "You added something before the call’s first move.",
    "You added something after the call’s last move.",
  ]
  expect tab.count(css(".caught")) == 4 and (scores(tab)[0].to_int() else 100) < 85
}

test "lifting the pen after a quick slide is a break only if it comes down at a new height" {
  set_time_limit(120s)
  tab = ready_to_draw(call: soaring())
  tab.set_reduced_motion(true)
  (tick, pitch, is_break) =
    each((7, 1900, true), (8, 1900, true), (11, 1900, true), (7, 1500, false), (8, 1740, false))
  draw(tab, [(2, 300), (7, 1500)])
  draw(tab, [(tick, pitch), (62, pitch), (107, pitch - 900)])
  tab.click("Howl back")
  expect tab.texts(css(".caught strong")).has("Break up") == is_break
}

test "a steady drag isn't a break, however its moves fall among the ticks" {
  tab = ready_to_draw(call: soaring())
  tab.set_reduced_motion(true)
  moves = each(11, 13, 17)
  point(tab, 2, 300)
  tab.pointer_down()
  for move in 1..=moves {
    share = F64(move) / F64(moves)
    tab.point_at(css("#sky"), 16.0 + 80.0 * share, 420.0 - 240.0 * share)
  }

  point(tab, 62, 1500)
  point(tab, 107, 600)
  tab.pointer_up()
  tab.click("Howl back")
  expect tab.texts(css(".caught strong")) == ["Rise", "Hold", "Fall"]
}
