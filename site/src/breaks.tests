import random { Rng }
import ./call { Call, Move }
import ./drawings { cents_in, corners_drawn, through, verdicts }
import ./ear { Ear }
import ./reviewer { review_line }
import ./samples { break_down, break_up, ear_missing, fall, hold, pack_of_calls, rise, soaring }

// The ticks at which each break in a line begins and ends.
fn breaks_of(corners: [(Int, Int)]) -> List<(Int, Int)> {
  line = through(corners)
  var found = List<(Int, Int)>()
  for from in 0..line.size {
    for to in from + 1..min(from + longest_flick_ticks + 1, line.size) {
      if is_clear_break(line, from, to) { found.push((from, to)) }
    }
  }

  found
}

test "a jump or a flick is one break, without any of the slides beside it" {
  (ticks, cents) = (each(1, 3, 7), each(600, -600))
  expect breaks_of([(0, 0), (30, 600), (30 + ticks, 600 + cents), (60, 1200 + cents)])
    == [(30, 30 + ticks)]
}

test "a jump has to outrun the slide beside it by over a semitone" {
  expect breaks_of([(0, 0), (10, 900), (11, 1090), (30, 1090)]) == []
  expect breaks_of([(0, 0), (10, 900), (11, 1091), (30, 1091)]) == [(10, 11)]
}

test "no part of a slide that lasts over 0.3 s is a break" {
  (ticks, cents) = (each(8..=20), each(300, -1200, 2400))
  expect breaks_of([(0, 0), (20, 0), (20 + ticks, cents), (60, 0)]) == []
}

test "the end of a straight rise isn't the break that follows it" {
  review = review_line(soaring(), through([(2, 300), (22, 1500), (62, 1500), (107, 600)]))
  expect review.notes.map(note => note.verdict) == [:caught, :flattened, :caught, :caught]
  expect review.shape <= 65
}

test "a straight rise that has the height of the break too has smoothed it" {
  review = review_line(soaring(), through([(2, 300), (23, 1900), (63, 1900), (108, 1000)]))
  expect review.notes.map(note => note.verdict) == [:caught, :smoothed, :caught, :caught]
  expect review.shape <= 85 and review.is_good_copy()
}

test "the end of a straight fall isn't the break that follows it" {
  call = Call {
    start: 15,
    moves: [rise(4, 15), fall(9, 21), break_down(7), rise(7, 24), fall(5, 24), rise(7, 21)],
  }

  expect verdicts(call, [(2, 1500), (17, 1900), (38, 1000), (62, 1700), (86, 1200), (107, 1900)])
    == [:caught, :caught, :flattened, :caught, :caught, :caught]
}

test "of two breaks, only the one that was drawn is ticked" {
  call = Call { start: 7, moves: [fall(4, 22), break_up(7), rise(5, 32), break_up(4), fall(4, 52)] }
  drawing = through([(2, 700), (24, 300), (25, 1000), (57, 1500), (109, 1100)])
  expect review_line(call, drawing, lifts: [23]).notes.map(note => note.verdict)
    == [:caught, :caught, :caught, :flattened, :caught]
}

test "a flick is a break" {
  call = Call { start: 5, moves: [rise(7, 40), break_up(7), fall(9, 60)] }
  review = review_line(call, through([(2, 500), (42, 1200), (45, 1900), (103, 1000)]))
  expect review.is_good_copy() and review.notes.all(note => note.verdict == :caught)
}

// The break comes before the slide, after it or in the middle of it.
fn each_call_with_rise_and_break() -> Call {
  leap = break_up(each(4, 7))
  moves: List<Move> = each(
    [rise(12, 20), leap, hold(40), fall(9, 45)],
    [hold(40), leap, rise(12, 20), fall(9, 45)],
    [fall(9, 45), rise(5, 20), leap, rise(7, 20)],
  )
  Call { start: 10, moves }
}

test "no stretch of an even slide is a break, however quick the slide is" {
  set_time_limit(120s)
  (call, slide_ticks) = (each_call_with_rise_and_break(), each(2..=40))
  corners = corners_drawn(call, (_, move) => match move.kind {
    :rise => none
    :break_up => (slide_ticks, 1200)
    else => (move.ticks, cents_in(move))
  })

  review = review_line(call, through(corners))
  expect not review.notes.any(note => note.move.kind.is_break and note.verdict == :caught)
}

test "a whole slide isn't a break, even one as brief as a press of the up arrow" {
  call = Call { start: 5, moves: [hold(50), break_up(4), hold(50)] }
  ticks = each(8..=20)
  expect verdicts(call, [(0, 500), (48, 500), (48 + ticks, 700), (104, 700)])
    == [:caught, :smoothed, :caught]
}

test "a lift is a break in a drawing that's low or narrow" {
  (lower, narrower) = (each(1..=3), each(1..=7))
  top = 20 / narrower
  corners = [(0, 0), (top, 1200), (top + 1, 1600), (61 / narrower, 1600), (106 / narrower, 700)]
  review = review_line(soaring(), through(corners).map(pitch => pitch / lower), lifts: [top + 1])

  // A rise in three ticks is just as steep as the jump, so together they're one straight line.
  expect review.notes[1].verdict == if top > 3 { :caught } else { :smoothed }
}

test "a flick is a break in a low drawing too, so long as it's clearly steeper than the slide" {
  (lower, ticks) = (each(1..=3), each(1, 2, 4))
  corners = [(0, 0), (20, 1200), (20 + ticks, 1600), (61, 1600), (106, 700)]
  review = review_line(soaring(), through(corners).map(pitch => pitch / lower))
  expect review.notes[1].verdict == if ticks <= 2 { :caught } else { :smoothed }
}

// Draws each slide and hold straight, in `percent` of its time, and leaves the breaks out.
fn drawn_without_breaks(call: Call, percent: Int) -> List<Int> {
  through(corners_drawn(call, (_, move) => {
    if move.kind.is_break { none } else { (move.ticks * percent / 100, cents_in(move)) }
  }))
}

test "a line that only slides and holds is never credited with a break" {
  set_time_limit(120s)
  for call in pack_of_calls(each(0..12), Ear()) {
    for percent in [100, 50, 25] {
      review = review_line(call, drawn_without_breaks(call, percent))
      expect not review.notes.any(note => note.move.kind.is_break and note.verdict == :caught)
    }
  }
}

// Draws each move straight and at any size, with a slide of just over 0.3 s for each break.
fn drawn_with_slides_for_breaks(call: Call, edit rng: Rng) -> List<Int> {
  through(corners_drawn(call, (_, move) => {
    ticks = max(move.ticks * rng.between(50, 110) / 100, rng.between(8, 9))
    (ticks, cents_in(move, percent: rng.between(60, 140)))
  }))
}

test "a line whose every slide lasts over 0.3 s is never credited with a break" {
  set_time_limit(120s)
  seed = each(0..6)
  var rng = random.new(seed)
  for call in pack_of_calls(seed, ear_missing([0, 0, 3, 3])) {
    for _ in 0..8 {
      review = review_line(call, drawn_with_slides_for_breaks(call, edit rng))
      expect not review.notes.any(note => note.move.kind.is_break and note.verdict == :caught)
    }
  }
}
