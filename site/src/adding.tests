// A review only says that something was added where the line turns, levels off or breaks.
import test_tabs { css }
import ./call { Call }
import ./playing { SilentSpeaker, last_played, review_on_page, scores }
import ./samples { break_up, fall, hold, rise, through }
import ./voice { Speaker }

test "a first rise is quoted whole though a later break is reversed"
    with test_tabs, Speaker = SilentSpeaker {} {
  call = Call { start: 3, moves: [rise(9, 22), hold(31), break_up(7), fall(4, 31), rise(7, 27)] }
  tab = review_on_page(call, [
    [(2, 800), (24, 1700), (55, 1700)],
    [(56, 1000), (87, 600), (114, 1300)],
  ])
  expect tab.texts(css(".remark")) == [
    "You drew 9 semitones in 0.9 s",
    "You held for 1.2 s",
    "Reversed: you went down 7 semitones",
    "You drew 4 semitones in 1.2 s",
    "You drew 7 semitones in 1.1 s",
  ]
  expect tab.texts(css(".leftover")) == [] and tab.is_visible("Your pack 0 of 8")
}

test "the slides at both ends are quoted, aligned and heard whole"
    with test_tabs, Speaker = SilentSpeaker {} {
  call = Call { start: 5, moves: [rise(5, 44), hold(28), rise(5, 36)] }
  tab = review_on_page(call, [[(2, 1400), (46, 900), (74, 900), (110, 1400)]])
  expect tab.texts(css(".remark")) == [
    "Reversed: you went down 5 semitones",
    "You held for 1.1 s",
    "You drew 5 semitones in 1.4 s",
  ]
  expect tab.texts(css(".leftover")) == []

  // The timing is the call's, so no tick of the aligned line is squeezed against an end.
  path = tab.attribute(css("#sky .drawing .line"), "d") else panic("the line has a path")
  expect path[1..].split('L').list().map(point => point.cut(' ').0.to_float())
    == List.filled_by(109, tick => some(8.0 * F64(tick)))
  tab.press("1")
  expect last_played()[1].pitches == through([(0, 500), (44, 0), (54, 0)])
}

test "a first rise that's a little large is quoted whole, and wins"
    with test_tabs, Speaker = SilentSpeaker {} {
  call = Call { start: 15, moves: [rise(7, 41), hold(50), fall(10, 22)] }
  tab = review_on_page(call, [[(2, 800), (49, 1600), (97, 1600), (122, 800)]])
  expect tab.texts(css(".caught .remark"))
    == ["You drew 8 semitones in 1.9 s", "You held for 1.9 s", "You drew 8 semitones in 1.0 s"]
  expect tab.texts(css(".leftover")) == [] and tab.is_visible("Your pack 1 of 8")
}

test "a real lead-in or tail is an addition" with test_tabs, Speaker = SilentSpeaker {} {
  lead_in: List<(Int, Int)> = [(2, 1300), (14, 700), (39, 1500), (69, 1500), (94, 700)]
  tail: List<(Int, Int)> = [(2, 700), (27, 1500), (57, 1500), (82, 700), (94, 1300)]
  (corners, place) =
    each((lead_in, "before the call’s first move"), (tail, "after the call’s last move"))
  tab = review_on_page(Call { start: 7, moves: [rise(8, 25), hold(30), fall(8, 25)] }, [corners])
  expect tab.texts(css(".leftover")) == ["You added something {place}."]
  expect tab.count(css(".caught")) == 3 and scores(tab) == ["71", "100", "80"]
  expect tab.is_visible("Your pack 1 of 8")
}
