// A pen that's lifted for a break seldom comes down just where it left off.
import test_tabs { css }
import ./call { Call }
import ./drawings { attempt_at }
import ./playing { SilentSpeaker, draw, ready_to_draw, review_on_page, scores }
import ./samples { break_down, break_up, ear_missing, fall, hold, pack_of_calls, rise, two_rises }
import ./sketch { Sketch, Spot }
import ./voice { Speaker }

test "a pen that comes down a little further on has still made a break"
    with test_tabs, Speaker = SilentSpeaker {} {
  moves = [rise(12, 33), break_down(5), fall(9, 26), break_up(9), fall(7, 26), rise(12, 19)]
  tab = ready_to_draw(call: Call { start: 7, moves })
  tab.set_reduced_motion(true)
  draw(tab, [(2, 700), (35, 1900)])
  draw(tab, [(46, 1400), (62, 500)])
  draw(tab, [(73, 1400), (89, 700), (108, 1900)])
  tab.click("Howl back")
  expect tab.texts(css(".caught strong"))
    == ["Rise", "Break down", "Fall", "Break up", "Fall", "Rise"]
  expect tab.is_visible("Your pack 1 of 8")
}

test "a gap of 0.48 s is closed up, and one of 0.52 s is part of the line"
    with test_tabs, Speaker = SilentSpeaker {} {
  (landing, time, shape, timing) = each((63, "1.9", "96", "100"), (64, "2.4", "93", "83"))
  tab = review_on_page(two_rises(), [
    [(2, 1000), (50, 1900)],
    [(landing, 1500), (landing + 60, 2200)],
  ])
  expect tab.texts(css(".remark"))[0] == "You drew 9 semitones in {time} s"
  expect tab.count(css(".caught")) == 3 and scores(tab) == [shape, "100", timing]
  expect tab.is_visible("Your pack 1 of 8")
}

test "a reversed break is the only miss, though the pen hooks and then lands late"
    with test_tabs, Speaker = SilentSpeaker {} {
  tab = review_on_page(two_rises(), [[(2, 300), (48, 1200), (50, 1100)], [(58, 1600), (118, 2300)]])
  expect tab.texts(css(".remark")) == [
    "You drew 8 semitones in 2.2 s",
    "Reversed: you went up 5 semitones",
    "You drew 7 semitones in 2.4 s",
  ]
  expect tab.texts(css(".leftover")) == [] and scores(tab) == ["35", "60", "90"]
}

// Draws each slide and hold straight, in three quarters of its time so that there's room for the
// gaps. At each break the pen is lifted, and skips `gap` ticks.
fn drawn_with_gaps(call: Call, gap: Int) -> Sketch {
  var ink = Sketch(), tip = Spot { tick: 0, pitch: 1000 }
  for move in call.moves {
    next = Spot {
      tick: tip.tick + if move.kind.is_break { 1 + gap } else { move.ticks * 3 / 4 },
      pitch: tip.pitch + move.kind.direction * move.semitones * 100,
    }

    if move.kind.is_break { ink.begin_stroke() } else { ink = ink.with_line(tip, next) }
    tip = next
  }

  ink
}

test "any gap of under half a second at its breaks leaves a faithful drawing ticked, and winning" {
  set_time_limit(120s)
  for call in pack_of_calls(each(0..4), ear_missing([0, 0, 3, 3])) {
    for gap in 0..=12 {
      review = attempt_at(call, drawn_with_gaps(call, gap)).review
      expect review.notes.all(note => note.verdict == :caught) and review.is_good_copy()
    }
  }
}

test "a gap that's closed up goes to the break, so that the picture stretches the right pieces" {
  call = Call { start: 5, moves: [rise(7, 40), break_up(7), fall(9, 60)] }
  expect attempt_at(call, drawn_with_gaps(call, 10)).review.cuts == [0, 30, 41, 86]
}

test "a brief gap still counts as a hold where the call has one" {
  call = Call { start: 5, moves: [rise(7, 40), hold(13), fall(9, 40)] }
  ink = Sketch()
    .with_line(Spot.nearest(0, 500), Spot.nearest(40, 1200))
    .with_line(Spot.nearest(53, 1200), Spot.nearest(93, 300))
  expect attempt_at(call, ink).review.notes.all(note => note.verdict == :caught)
}

test "dots that are too few to be closed up still get a review" {
  call = Call { start: 5, moves: [hold(20), break_up(7), hold(20)] }
  (first, last) = (Spot.nearest(0, 500), Spot.nearest(12, 1200))
  expect attempt_at(call, Sketch().with_line(first, first).with_line(last, last)).review.range
    == 100
}
