// A review only says that something was added where the line turns, levels off or breaks.
import random
import test_tabs { css }
import ./call { Call }
import ./drawings { attempt_at, rough_corners, through, traced }
import ./playing { SilentSpeaker, last_played, review_on_page, scores }
import ./reviewer { review_line }
import ./samples { arch, break_up, fall, hold, rise, wolf_or_pup }
import ./voice { Speaker }

test "a first rise is quoted whole though a later break is reversed"
    with test_tabs, Speaker = SilentSpeaker {} {
  call = Call { start: 3, moves: [rise(9, 22), hold(31), break_up(7), fall(4, 31), rise(7, 27)] }
  tab = review_on_page(call, [
    [(2, 800), (24, 1700), (55, 1700)],
    [(56, 1000), (87, 600), (114, 1300)],
  ])
  expect tab.texts(css(".remark")) == [
    "You drew 9 semitones in 0.9 s",
    "You held for 1.2 s",
    "Reversed: you went down 7 semitones",
    "You drew 4 semitones in 1.2 s",
    "You drew 7 semitones in 1.1 s",
  ]
  expect tab.texts(css(".leftover")) == [] and tab.is_visible("Your pack 0 of 8")
}

test "the slides at both ends are quoted, aligned and heard whole"
    with test_tabs, Speaker = SilentSpeaker {} {
  call = Call { start: 5, moves: [rise(5, 44), hold(28), rise(5, 36)] }
  tab = review_on_page(call, [[(2, 1400), (46, 900), (74, 900), (110, 1400)]])
  expect tab.texts(css(".remark")) == [
    "Reversed: you went down 5 semitones",
    "You held for 1.1 s",
    "You drew 5 semitones in 1.4 s",
  ]
  expect tab.texts(css(".leftover")) == []

  // The timing is the call's, so no tick of the aligned line is squeezed against an end.
  path = tab.attribute(css("#sky .drawing .line"), "d") else panic("the line has a path")
  expect path[1..].split('L').list().map(point => point.cut(' ').0.to_float())
    == List.filled_by(109, tick => some(8.0 * F64(tick)))
  tab.press("1")
  expect last_played()[1].pitches == through([(0, 500), (44, 0), (54, 0)])
}

test "a first rise that's a little large is quoted whole, and wins"
    with test_tabs, Speaker = SilentSpeaker {} {
  call = Call { start: 15, moves: [rise(7, 41), hold(50), fall(10, 22)] }
  tab = review_on_page(call, [[(2, 800), (49, 1600), (97, 1600), (122, 800)]])
  expect tab.texts(css(".caught .remark"))
    == ["You drew 8 semitones in 1.9 s", "You held for 1.9 s", "You drew 8 semitones in 1.0 s"]
  expect tab.texts(css(".leftover")) == [] and tab.is_visible("Your pack 1 of 8")
}

test "a real lead-in or tail is an addition" with test_tabs, Speaker = SilentSpeaker {} {
  lead_in: List<(Int, Int)> = [(2, 1300), (14, 700), (39, 1500), (69, 1500), (94, 700)]
  tail: List<(Int, Int)> = [(2, 700), (27, 1500), (57, 1500), (82, 700), (94, 1300)]
  (corners, place) =
    each((lead_in, "before the call’s first move"), (tail, "after the call’s last move"))
  tab = review_on_page(arch(), [corners])
  expect tab.texts(css(".leftover")) == ["You added something {place}."]
  expect tab.count(css(".caught")) == 3 and scores(tab) == ["71", "100", "80"]
  expect tab.is_visible("Your pack 1 of 8")
}

test "however rough a line of straight strokes is, an addition is made of whole strokes" (
  seed: u32,
) {
  set_time_limit(120s)
  var rng = random.new(seed)
  for _ in 0..12 {
    call = wolf_or_pup(edit rng)
    corners = rough_corners(if rng.below(3) == 0 { wolf_or_pup(edit rng) } else { call }, edit rng)
    (cuts, ticks) = (review_line(call, through(corners)).cuts, corners.map(((tick, _)) => tick))
    expect ticks.has(cuts[0]) and ticks.has(cuts[call.moves.size])
  }
}

test "a line that has every move, rough and with a tremor, is seldom told of an addition" {
  set_time_limit(120s)
  var rng = random.new(0), told = 0
  for _ in 0..400 {
    call = wolf_or_pup(edit rng)
    line = through(rough_corners(call, edit rng)).map(pitch => pitch + rng.between(-15, 15))
    cuts = review_line(call, line).cuts
    if cuts[0] != 0 or cuts[call.moves.size] != line.size - 1 { told += 1 }
  }

  expect told <= 4
}

test "a slide that only changes its pace has nothing added" {
  (ticks, cents) = (each(8, 12, 25), each(200, 600, 1200))
  line = through([
    (0, -cents),
    (ticks, 0),
    (ticks + 25, 800),
    (ticks + 55, 800),
    (ticks + 80, 0),
    (2 * ticks + 80, -cents),
  ])
  review = review_line(arch(), line)
  expect (review.cuts[0], review.cuts[3]) == (0, line.size - 1)
  expect review.notes.all(note => note.verdict == :caught)
}

test "a lead-in that ends with a lift of the pen is an addition, though it goes the same way" {
  line = through([(0, 1000), (10, 1320), (11, 700), (36, 1500), (66, 1500), (91, 700)])
  expect attempt_at(arch(), traced(line, [])).review.cuts == [11, 36, 66, 91]
}

test "a level lead-in is an addition even before the gentlest of swoops" {
  call = Call { start: 10, moves: [fall(4, 60), break_up(5), fall(4, 29)] }
  expect review_line(call, List.filled(25, 1000) + call.contour()).cuts == [25, 85, 86, 115]
}
