import test_tabs { css }
import ./call { Call }
import ./drawings { cents_in, corners_drawn, corners_of_call, through, verdicts }
import ./ear { Ear }
import ./playing { SilentSpeaker, review_on_page, scores }
import ./reviewer { review_line }
import ./samples { break_down, break_up, fall, hold, pack_of_calls, rise, soaring, two_rises }
import ./voice { Speaker }

test "the end of a straight rise isn't the break that follows it" {
  review = review_line(soaring(), through([(2, 300), (22, 1500), (62, 1500), (107, 600)]))
  expect review.notes.map(note => note.verdict) == [:caught, :flattened, :caught, :caught]
  expect review.shape <= 65
}

test "a straight rise that has the height of the break too has smoothed it" {
  review = review_line(soaring(), through([(2, 300), (23, 1900), (63, 1900), (108, 1000)]))
  expect review.notes.map(note => note.verdict) == [:caught, :smoothed, :caught, :caught]
  expect review.shape <= 85 and review.is_good_copy()
}

test "the end of a straight fall isn't the break that follows it" {
  call = Call {
    start: 15,
    moves: [rise(4, 15), fall(9, 21), break_down(7), rise(7, 24), fall(5, 24), rise(7, 21)],
  }

  expect verdicts(call, [(2, 1500), (17, 1900), (38, 1000), (62, 1700), (86, 1200), (107, 1900)])
    == [:caught, :caught, :flattened, :caught, :caught, :caught]
}

test "of two breaks, only the one that was drawn is ticked" {
  call = Call { start: 7, moves: [fall(4, 22), break_up(7), rise(5, 32), break_up(4), fall(4, 52)] }
  drawing = through([(2, 700), (24, 300), (25, 1000), (57, 1500), (109, 1100)])
  expect review_line(call, drawing, lifts: [23]).notes.map(note => note.verdict)
    == [:caught, :caught, :caught, :flattened, :caught]
}

test "a flick is a break" {
  call = Call { start: 5, moves: [rise(7, 40), break_up(7), fall(9, 60)] }
  review = review_line(call, through([(2, 500), (42, 1200), (45, 1900), (103, 1000)]))
  expect review.is_good_copy() and review.notes.all(note => note.verdict == :caught)
}

// The break comes before the slide, after it or in the middle of it.
fn each_call_with_rise_and_break() -> Call {
  leap = break_up(each(4, 7))
  moves: List<Move> = each(
    [rise(12, 20), leap, hold(40), fall(9, 45)],
    [hold(40), leap, rise(12, 20), fall(9, 45)],
    [fall(9, 45), rise(5, 20), leap, rise(7, 20)],
  )
  Call { start: 10, moves }
}

test "no stretch of an even slide is a break, however quick the slide is" {
  set_time_limit(120s)
  (call, slide_ticks) = (each_call_with_rise_and_break(), each(2..=40))
  corners = corners_drawn(call, (_, move) => match move.kind {
    :rise => none
    :break_up => (slide_ticks, 1200)
    else => (move.ticks, cents_in(move))
  })

  review = review_line(call, through(corners))
  expect not review.notes.any(note => note.move.kind.is_break and note.verdict == :caught)
}

test "a whole slide isn't a break, even one as brief as a press of the up arrow" {
  call = Call { start: 5, moves: [hold(50), break_up(4), hold(50)] }
  ticks = each(8..=20)
  expect verdicts(call, [(0, 500), (48, 500), (48 + ticks, 700), (104, 700)])
    == [:caught, :smoothed, :caught]
}

test "a lift is a break in a drawing that's low or narrow" {
  (lower, narrower) = (each(1..=3), each(1..=7))
  top = 20 / narrower
  corners = [(0, 0), (top, 1200), (top + 1, 1600), (61 / narrower, 1600), (106 / narrower, 700)]
  review = review_line(soaring(), through(corners).map(pitch => pitch / lower), lifts: [top + 1])

  // A rise in three ticks is just as steep as the jump, so together they're one straight line.
  expect review.notes[1].verdict == if top > 3 { :caught } else { :smoothed }
}

test "a flick is a break in a low drawing too, so long as it's clearly steeper than the slide" {
  (lower, ticks) = (each(1..=3), each(1, 2, 4))
  corners = [(0, 0), (20, 1200), (20 + ticks, 1600), (61, 1600), (106, 700)]
  review = review_line(soaring(), through(corners).map(pitch => pitch / lower))
  expect review.notes[1].verdict == if ticks <= 2 { :caught } else { :smoothed }
}

test "wherever a hold is ticked, the line stays within three semitones of where the hold began" {
  set_time_limit(120s)
  for call in pack_of_calls(each(0..4), Ear()) {
    (sung, joints) = (call.contour(), call.joints())
    for index, move in call.moves {
      if move.kind != :hold { continue }
      for cents in [-600, -500, -400, 400, 500, 600] {
        var corners = corners_of_call(call)
        corners.insert(index + 1, (joints[index] + move.ticks / 2, sung[joints[index]] + cents))
        drawing = through(corners)
        review = review_line(call, drawing)
        piece = drawing[review.cuts[index]..=review.cuts[index + 1]]
        if review.notes[index].verdict == :caught {
          expect piece.all(pitch => (pitch - piece[0]).abs() <= 300)
        }
      }
    }
  }
}

test "a move of a semitone is flattened, however small the rest of the drawing is"
    with test_tabs, Speaker = SilentSpeaker {} {
  tab = review_on_page(two_rises(), [[(2, 1000), (50, 1225)], [(51, 1125), (111, 1300)]])
  expect tab.texts(css(".remark")) == [
    "You drew 2 semitones in 1.9 s",
    "Flattened: you drew little or none of it",
    "You drew 2 semitones in 2.4 s",
  ]
  expect tab.count(css(".caught")) == 2 and scores(tab) == ["62", "25", "100"]
}
