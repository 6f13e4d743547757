// A line that has just the call's moves is judged from corner to corner, however they're curved or
// sized.
import random
import test_tabs { css, wait }
import ./drawings {
  arcs_through, corners_of_call, curved_and_straight, rough_corners, through, with_late_landings,
  with_move_scaled,
}
import ./playing { SilentSpeaker, record, review_on_page, scores }
import ./review { Review }
import ./reviewer { review_across_gaps, review_line }
import ./samples {
  any_call, break_up, classic, ear_missing, fall, has_breaks_together, hold, pack_of_calls, rise,
  turns_of, two_rises, wolf_or_pup,
}
import ./sketch { Seams }
import ./voice { Speaker }

fn cuts_of(corners: [(Int, Int)]) -> List<Int>? { plain_cuts(classic(), through(corners)) }

test "a line with just the call's moves is cut at its corners, whatever their sizes and times" {
  corners = [(0, 0), (60, 400), (70, 400), (73, -1000), (85, -3000)]
  expect cuts_of(corners) == [0, 60, 70, 73, 85]
  expect plain_cuts(classic(), arcs_through(corners, 25)) == [0, 60, 70, 73, 85]
}

test "an arc that melts into a hold ends when the call's slide does" {
  corners = [(0, 700), (30, 1700), (59, 1700), (60, 1200), (100, 500)]
  expect plain_cuts(classic(), arcs_through(corners, 75)) == [0, 30, 59, 60, 100]
}

test "a hold may drift by a semitone, and a slide may turn back by one" {
  (drift, back) = (each(100, 101), each(100, 101))
  cuts = cuts_of([
    (0, 0),
    (15, 600),
    (20, 600 - back),
    (30, 1000),
    (59, 1000 - drift),
    (60, 500),
    (100, 0),
  ])
  expect (cuts is none) == (back > 100)
  if drift == 100 and back == 100 { expect cuts == [0, 30, 59, 60, 100] }
}

test "a line isn't plain if a move is level, left out, reversed, smoothed or all but level" {
  corners: List<(Int, Int)> = each(
    [(0, 1700), (59, 1700), (60, 1200), (100, 500)],
    [(0, 700), (30, 1700), (59, 1700), (100, 1000)],
    [(0, 700), (40, 1700), (41, 1200), (100, 500)],
    [(0, 700), (30, 1700), (59, 1700), (60, 2200), (100, 1500)],
    [(0, 700), (30, 1700), (50, 1700), (58, 1200), (100, 500)],
    [(0, 700), (30, 1700), (59, 1700), (60, 1200), (100, 1051)],
  )
  expect cuts_of(corners) is none
}

test "a line isn't plain if it has a move too many" {
  corners: List<(Int, Int)> = each(
    [(0, 0), (4, 0), (30, 900), (60, 0)],
    [(0, 200), (10, 0), (30, 900), (60, 0)],
    [(0, 0), (10, 200), (11, 600), (40, 1500), (70, 0)],
    [(0, 0), (15, 450), (35, 450), (50, 900), (80, 0)],
    [(0, 0), (30, 900), (60, 900), (90, 0)],
    [(0, 0), (30, 900), (60, 0), (64, 0)],
  )
  expect plain_cuts(Call { start: 3, moves: [rise(9, 30), fall(9, 30)] }, through(corners)) is none
}

test "a pen that's lifted for a moment can carry on along the same slide" {
  line = through([(0, 0), (10, 400), (16, 400), (17, 680), (30, 1200), (60, 0)])
  expect plain_cuts(Call { start: 3, moves: [rise(9, 30), fall(9, 30)] }, line) == [0, 30, 60]
}

test "an exact break between two arcs is ticked, and the wolf joins"
    with test_tabs, Speaker = SilentSpeaker {} {
  tab = review_on_page(two_rises(), [
    [(2, 1000), (14, 1400), (26, 1675), (38, 1850), (50, 1900)],
    [(51, 1500), (66, 1800), (81, 2025), (96, 2150), (111, 2200)],
  ])
  expect tab.texts(css(".caught .remark"))
    == ["You drew 9 semitones in 1.9 s", "You drew 4 semitones", "You drew 7 semitones in 2.4 s"]
  expect scores(tab)[1..] == ["100", "100"] and tab.is_visible("Your pack 1 of 8")
  wait(1s)
  tab.click("Next wolf")
  expect record(tab) == ["Rise: missed 0 of the last 2", "Break down: missed 0 of the last 1"]
}

test "a fall that's too deep doesn't reverse the break before it"
    with test_tabs, Speaker = SilentSpeaker {} {
  call = Call { start: 5, moves: [rise(12, 60), break_up(5), fall(10, 48)] }
  tab = review_on_page(call, [[(2, 500), (62, 1700)], [(63, 2200), (111, 200)]])
  expect tab.texts(css(".caught .remark"))
    == ["You drew 12 semitones in 2.4 s", "You drew 5 semitones", "You drew 20 semitones in 1.9 s"]
  tab.reload()
  expect record(tab) == [
    "Rise: missed 0 of the last 1",
    "Fall: missed 0 of the last 1",
    "Break up: missed 0 of the last 1",
  ]
}

fn zigzag() -> Call {
  Call { start: 12, moves: [rise(10, 22), fall(5, 22), rise(5, 22), hold(42)] }
}

test "a first rise of half its size is ticked, with the rest"
    with test_tabs, Speaker = SilentSpeaker {} {
  tab = review_on_page(zigzag(), [[(2, 1200), (24, 1700), (46, 1200), (68, 1700), (110, 1700)]])
  slide = "You drew 5 semitones in 0.9 s"
  expect tab.texts(css(".caught .remark")) == [slide, slide, slide, "You held for 1.7 s"]
  expect tab.texts(css(".leftover")) == []
}

test "a first rise that's far too small is the only miss"
    with test_tabs, Speaker = SilentSpeaker {} {
  tab = review_on_page(zigzag(), [[(2, 1500), (24, 1700), (46, 1200), (68, 1700), (110, 1700)]])
  expect tab.texts(css(".remark"))[0] == "Flattened: you drew little or none of it"
  expect tab.texts(css(".caught strong")) == ["Fall", "Rise", "Hold"]
}

test "a small last rise is ticked, and isn't an addition"
    with test_tabs, Speaker = SilentSpeaker {} {
  call = Call { start: 19, moves: [fall(4, 56), hold(27), rise(7, 27)] }
  tab = review_on_page(call, [[(2, 1500), (54, 900), (89, 900), (103, 1350)]])
  expect tab.texts(css(".caught .remark"))
    == ["You drew 6 semitones in 2.1 s", "You held for 1.4 s", "You drew 5 semitones in 0.6 s"]
  expect tab.texts(css(".leftover")) == []
}

// Every move is ticked and quoted at the size that it was drawn, and nothing is added.
fn expect_judged_by_corners(call: Call, review: Review, corners: [(Int, Int)], last_tick: Int) {
  expect (call, review.notes.all(note => note.verdict == :caught)) == (call, true)
  expect (review.cuts[0], review.cuts[call.moves.size]) == (0, last_tick)
  for index in turns_of(call) {
    cents = corners[index + 1].1 - corners[index].1
    expect (review.notes[index].drawn_cents - cents).abs() < 50
  }
}

test "a curve inside a slide costs nothing but shape" {
  set_time_limit(120s)
  for call in pack_of_calls(each(0..4), ear_missing([0, 0, 2, 2])) {
    corners = corners_of_call(call)
    for percent in [25, 35, 65, 75] {
      line = arcs_through(corners, percent)
      review = review_line(call, line)
      expect_judged_by_corners(call, review, corners, line.size - 1)
      expect review.range == 100 and review.timing >= 95 and review.is_good_copy()
    }
  }
}

test "whichever move is halved or doubled, the line is cut at its corners and all of it is ticked" {
  set_time_limit(120s)
  for call in pack_of_calls(each(0..4), ear_missing([0, 0, 2, 2])) {
    for index in turns_of(call) {
      for percent in [50, 200] {
        corners = with_move_scaled(corners_of_call(call), index, percent)
        line = through(corners)
        review = review_line(call, line)
        expect_judged_by_corners(call, review, corners, line.size - 1)
        expect review.cuts == call.joints() and review.shape < 100
      }
    }
  }
}

test "a rough line with every move has none reversed, though it's curved or the pen lands late" {
  set_time_limit(120s)
  var rng = random.new(each(0..4))
  for _ in 0..60 {
    call = wolf_or_pup(edit rng)
    corners = rough_corners(call, edit rng)
    curved = arcs_through(corners, rng.between(25, 75))
    (line, gaps) = with_late_landings(curved, rng.between(0, 12))
    inked = List.filled_by(line.size, tick => tick).filter(tick => not gaps.has(tick))
    landings = turns_of(call).filter(index => call.moves[index].kind.is_break)
    lifts = landings.map(index => inked[corners[index + 1].0])
    review = review_across_gaps(call, line, Seams { lifts, gaps, brief_gaps: gaps })
    expect_judged_by_corners(call, review, corners, line.size - 1)
  }
}

test "an exact copy is plain and cut at the call's joints, unless two breaks come together" (
  seed: u32,
) {
  var rng = random.new(seed)
  call = any_call(edit rng)
  for line in curved_and_straight(call) {
    review = review_line(call, line)
    expect review.ticks_all() and (review.is_plain or has_breaks_together(call.moves))
    if review.is_plain { expect review.cuts == call.joints() }
  }
}
