// A review only says that something was added where the line turns, levels off or breaks.
import random
import test_tabs { css }
import ./call { Call }
import ./drawings { attempt_at, drawn_by_hand, rough_corners, through, traced }
import ./ear { Ear }
import ./playing { SilentSpeaker, last_played, review_on_page, scores }
import ./reviewer { review_line }
import ./samples { arch, break_up, fall, hold, pack_of_calls, rise, wolf_or_pup }
import ./voice { Speaker }

fn corners_of(line: [Int]) -> List<Int> {
  List.filled_by(line.size, tick => tick).filter(tick => is_corner(line, tick))
}

test "a line has a corner where it turns, levels off or breaks, and not where it changes pace" {
  line = through([(0, 0), (20, 900), (40, 1100), (60, 1100), (80, 600), (81, 300), (101, 0)])
  expect corners_of(line) == [0, 40, 60, 80, 81, 101]
}

test "a tremor of up to a quarter of a semitone puts no corner in a hold or a slide" (seed: u32) {
  var rng = random.new(seed)
  for cents in [0, 600, -600, 2400, -2400] {
    line = through([(0, 0), (60, cents)]).map(pitch => pitch + rng.between(-25, 25))

    // Within half a second of an end, a slide may have too little left to tell it from a hold.
    expect corners_of(line).all(tick => tick % 60 == 0 or (cents != 0 and not (12 <= tick <= 48)))
  }
}

test "a nearly level start is only a wobble unless it lasts a fifth of a second" {
  expect corners_of(through([(0, 20), (4, 0), (24, 900)])) == [0, 24]
  expect corners_of(through([(0, 20), (5, 0), (25, 900)])) == [0, 5, 25]
  expect corners_of(through([(0, 0), (4, 0), (24, 900)])) == [0, 4, 24]
}

test "a cut goes out to the end of its slide, unless it's just inside a lead-in or tail" {
  line = through([(0, 600), (12, 0), (37, 800), (67, 800), (92, 0), (104, 600)])
  expect with_ends_at_corners(line, [25, 37, 67, 80]) == [12, 37, 67, 92]
  expect with_ends_at_corners(line, [5, 37, 67, 99]) == [12, 37, 67, 92]
  expect with_ends_at_corners(line, [5, 12, 92, 99]) == [0, 12, 92, 104]
}

test "a first rise is quoted whole though a later break is reversed"
    with test_tabs, Speaker = SilentSpeaker {} {
  call = Call { start: 3, moves: [rise(9, 22), hold(31), break_up(7), fall(4, 31), rise(7, 27)] }
  tab = review_on_page(call, [
    [(2, 800), (24, 1700), (55, 1700)],
    [(56, 1000), (87, 600), (114, 1300)],
  ])
  expect tab.texts(css(".remark")) == [
    "You drew 9 semitones in 0.9 s",
    "You held for 1.2 s",
    "Reversed: you went down 7 semitones",
    "You drew 4 semitones in 1.2 s",
    "You drew 7 semitones in 1.1 s",
  ]
  expect tab.texts(css(".leftover")) == [] and tab.is_visible("Your pack 0 of 8")
}

test "the slides at both ends are quoted, aligned and heard whole"
    with test_tabs, Speaker = SilentSpeaker {} {
  call = Call { start: 5, moves: [rise(5, 44), hold(28), rise(5, 36)] }
  tab = review_on_page(call, [[(2, 1400), (46, 900), (74, 900), (110, 1400)]])
  expect tab.texts(css(".remark")) == [
    "Reversed: you went down 5 semitones",
    "You held for 1.1 s",
    "You drew 5 semitones in 1.4 s",
  ]
  expect tab.texts(css(".leftover")) == []

  // The timing is the call's, so no tick of the aligned line is squeezed against an end.
  path = tab.attribute(css("#sky .drawing .line"), "d") else panic("the line has a path")
  expect path[1..].split('L').list().map(point => point.cut(' ').0.to_float())
    == List.filled_by(109, tick => some(8.0 * F64(tick)))
  tab.press("1")
  expect last_played()[1].pitches == through([(0, 500), (44, 0), (54, 0)])
}

test "a first rise that's a little large is quoted whole, and wins"
    with test_tabs, Speaker = SilentSpeaker {} {
  call = Call { start: 15, moves: [rise(7, 41), hold(50), fall(10, 22)] }
  tab = review_on_page(call, [[(2, 800), (49, 1600), (97, 1600), (122, 800)]])
  expect tab.texts(css(".caught .remark"))
    == ["You drew 8 semitones in 1.9 s", "You held for 1.9 s", "You drew 8 semitones in 1.0 s"]
  expect tab.texts(css(".leftover")) == [] and tab.is_visible("Your pack 1 of 8")
}

test "a real lead-in or tail is an addition" with test_tabs, Speaker = SilentSpeaker {} {
  lead_in: List<(Int, Int)> = [(2, 1300), (14, 700), (39, 1500), (69, 1500), (94, 700)]
  tail: List<(Int, Int)> = [(2, 700), (27, 1500), (57, 1500), (82, 700), (94, 1300)]
  (corners, place) =
    each((lead_in, "before the call’s first move"), (tail, "after the call’s last move"))
  tab = review_on_page(arch(), [corners])
  expect tab.texts(css(".leftover")) == ["You added something {place}."]
  expect tab.count(css(".caught")) == 3 and scores(tab) == ["71", "100", "80"]
  expect tab.is_visible("Your pack 1 of 8")
}

test "however rough a line of straight strokes is, an addition is made of whole strokes" (
  seed: u32,
) {
  set_time_limit(120s)
  var rng = random.new(seed)
  for _ in 0..12 {
    call = wolf_or_pup(edit rng)
    corners = rough_corners(if rng.below(3) == 0 { wolf_or_pup(edit rng) } else { call }, edit rng)
    (cuts, ticks) = (review_line(call, through(corners)).cuts, corners.map(((tick, _)) => tick))
    expect ticks.has(cuts[0]) and ticks.has(cuts[call.moves.size])
  }
}

test "a line that has every move, rough and with a tremor, is seldom told of an addition" {
  set_time_limit(120s)
  var rng = random.new(0), told = 0
  for _ in 0..400 {
    call = wolf_or_pup(edit rng)
    line = through(rough_corners(call, edit rng)).map(pitch => pitch + rng.between(-15, 15))
    cuts = review_line(call, line).cuts
    if cuts[0] != 0 or cuts[call.moves.size] != line.size - 1 { told += 1 }
  }

  expect told <= 4
}

test "a slide that only changes its pace has nothing added" {
  (ticks, cents) = (each(8, 12, 25), each(200, 600, 1200))
  line = through([
    (0, -cents),
    (ticks, 0),
    (ticks + 25, 800),
    (ticks + 55, 800),
    (ticks + 80, 0),
    (2 * ticks + 80, -cents),
  ])
  review = review_line(arch(), line)
  expect (review.cuts[0], review.cuts[3]) == (0, line.size - 1)
  expect review.notes.all(note => note.verdict == :caught)
}

test "a lead-in that ends with a lift of the pen is an addition, though it goes the same way" {
  line = through([(0, 1000), (10, 1320), (11, 700), (36, 1500), (66, 1500), (91, 700)])
  expect attempt_at(arch(), traced(line, [])).review.cuts == [11, 36, 66, 91]
}

test "a level lead-in is an addition even before the gentlest of swoops" {
  call = Call { start: 10, moves: [fall(4, 60), break_up(5), fall(4, 29)] }
  expect review_line(call, List.filled(25, 1000) + call.contour()).cuts == [25, 85, 86, 115]
}

// Adds a swoop up into a drawing, or a fall away from it, of up to a second and an octave.
fn with_flourish(drawing: [Int], seed: Int) -> List<Int> {
  var rng = random.new(seed)
  (ticks, cents) = (rng.between(8, 25), rng.between(400, 1200))
  (first, last) = (drawing[0], drawing[drawing.size - 1])
  if seed % 2 == 0 {
    return through([(0, first - cents), (ticks, first)]) + drawing
  }

  drawing + through([(0, last), (ticks, last - cents)])
}

test "a flourish that's added to a faithful drawing is seldom blamed on one of its moves" {
  set_time_limit(120s)
  var tries = 0, blamed = 0
  for seed in 0..6 {
    for call in pack_of_calls(seed, Ear()) {
      for _ in 0..4 {
        review = review_line(call, with_flourish(drawn_by_hand(call, tries), tries))
        tries += 1
        if review.notes.any(note => note.verdict.is_miss) { blamed += 1 }
      }
    }
  }

  expect blamed * 100 <= tries * 5
}
