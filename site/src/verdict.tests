import test_tabs { css }
import ./call { Call }
import ./drawings { corners_of_call, through, verdicts }
import ./ear { Ear }
import ./playing { SilentSpeaker, review_on_page, scores }
import ./reviewer { review_line }
import ./samples { break_down, classic, pack_of_calls, rise, two_rises }
import ./voice { Speaker }

test "a flat line flattens everything but the hold" {
  expect verdicts(classic(), [(0, 900), (100, 900)])
    == [:flattened, :caught, :flattened, :flattened]
  expect review_line(classic(), through([(0, 900), (100, 900)])).range == 0
}

test "an upside-down copy reverses everything but the hold" {
  review = review_line(classic(), classic().contour().map(pitch => -pitch))
  expect review.notes.map(note => note.verdict) == [:reversed, :caught, :reversed, :reversed]
  expect (review.shape, review.range, review.timing) == (0, 100, 100)
}

test "one mistake is pinned on its own move" {
  expect verdicts(classic(), [(0, 700), (30, 1700), (59, 1700), (60, 2200), (100, 1500)])
    == [:caught, :caught, :reversed, :caught]
  expect verdicts(classic(), [(0, 700), (30, 1700), (59, 1700), (60, 1200), (100, 1150)])
    == [:caught, :caught, :caught, :flattened]
  expect verdicts(classic(), [(0, 700), (1, 1700), (59, 1700), (60, 1200), (100, 500)])
    == [:jumped, :caught, :caught, :caught]
  expect verdicts(classic(), [(0, 700), (30, 1700), (50, 1700), (64, 1200), (100, 500)])
    == [:caught, :caught, :smoothed, :caught]
  expect verdicts(classic(), [(0, 700), (30, 2000), (59, 1600), (60, 1100), (100, 500)])
    == [:caught, :drifted, :caught, :caught]
  expect verdicts(classic(), [(0, 700), (40, 1700), (41, 1200), (100, 500)])
    == [:caught, :skipped, :caught, :caught]
}

test "the tremor in a flat line isn't taken for a move" {
  shaky = verdicts(classic(), [(0, 900), (30, 980), (59, 980), (60, 940), (100, 890)])
  expect shaky == [:flattened, :caught, :flattened, :flattened]
}

test "a reversed move that makes the drawing taller doesn't make the others look flat" {
  call = Call {
    start: 3,
    moves: [rise(12, 30), break_down(12), rise(12, 30), break_down(12), rise(4, 30)],
  }

  drawing = through([(0, 0), (30, 1200), (31, 2400), (61, 3600), (62, 4800), (92, 5200)])
  expect review_line(call, drawing).notes[4].verdict == :caught
}

test "wherever a hold is ticked, the line stays within three semitones of where the hold began" {
  set_time_limit(120s)
  for call in pack_of_calls(each(0..4), Ear()) {
    (sung, joints) = (call.contour(), call.joints())
    for index, move in call.moves {
      if move.kind != :hold { continue }
      for cents in [-600, -500, -400, 400, 500, 600] {
        var corners = corners_of_call(call)
        corners.insert(index + 1, (joints[index] + move.ticks / 2, sung[joints[index]] + cents))
        drawing = through(corners)
        review = review_line(call, drawing)
        piece = drawing[review.cuts[index]..=review.cuts[index + 1]]
        if review.notes[index].verdict == :caught {
          expect piece.all(pitch => (pitch - piece[0]).abs() <= 300)
        }
      }
    }
  }
}

test "a move of a semitone is flattened, however small the rest of the drawing is"
    with test_tabs, Speaker = SilentSpeaker {} {
  tab = review_on_page(two_rises(), [[(2, 1000), (50, 1225)], [(51, 1125), (111, 1300)]])
  expect tab.texts(css(".remark")) == [
    "You drew 2 semitones in 1.9 s",
    "Flattened: you drew little or none of it",
    "You drew 2 semitones in 2.4 s",
  ]
  expect tab.count(css(".caught")) == 2 and scores(tab) == ["62", "25", "100"]
}
