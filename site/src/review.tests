import ./call { Call }
import ./drawings { through, verdicts }
import ./reviewer { review_line }
import ./samples { break_down, classic, rise }

fn scores(drawing: [Int]) -> (Int, Int, Int) {
  review = review_line(classic(), drawing)
  (review.shape, review.range, review.timing)
}

test "an exact copy scores full marks at any height" (cents: i16) {
  expect scores(classic().contour().map(pitch => pitch + cents)) == (100, 100, 100)
}

test "a copy that's twice as tall loses only range" {
  expect scores(classic().contour().map(pitch => 2 * pitch)) == (100, 50, 100)
}

test "a copy with a hurried rise and a long hold loses only timing" {
  on_time = scores(through([(0, 700), (30, 1700), (59, 1700), (60, 1200), (100, 500)]))
  hurried = scores(through([(0, 700), (10, 1700), (59, 1700), (60, 1200), (100, 500)]))
  expect on_time.0 >= 90 and on_time.2 == 100

  // The rise is a fifth of the call too short, and the hold is a fifth too long.
  expect hurried == (on_time.0, 100, 60)
}

test "a copy that's half as long loses a quarter of its timing" {
  // Its break takes twice the share of the time, which costs two more points before that.
  expect scores(through([(0, 700), (15, 1700), (29, 1700), (30, 1200), (50, 500)])).2 == 73
}

test "a flat line flattens everything but the hold" {
  expect verdicts(classic(), [(0, 900), (100, 900)])
    == [:flattened, :caught, :flattened, :flattened]
  expect scores(through([(0, 900), (100, 900)])).1 == 0
}

test "an upside-down copy reverses everything but the hold" {
  review = review_line(classic(), classic().contour().map(pitch => -pitch))
  expect review.notes.map(note => note.verdict) == [:reversed, :caught, :reversed, :reversed]
  expect (review.shape, review.range, review.timing) == (0, 100, 100)
}

test "one mistake is pinned on its own move" {
  expect verdicts(classic(), [(0, 700), (30, 1700), (59, 1700), (60, 2200), (100, 1500)])
    == [:caught, :caught, :reversed, :caught]
  expect verdicts(classic(), [(0, 700), (30, 1700), (59, 1700), (60, 1200), (100, 1150)])
    == [:caught, :caught, :caught, :flattened]
  expect verdicts(classic(), [(0, 700), (1, 1700), (59, 1700), (60, 1200), (100, 500)])
    == [:jumped, :caught, :caught, :caught]
  expect verdicts(classic(), [(0, 700), (30, 1700), (50, 1700), (64, 1200), (100, 500)])
    == [:caught, :caught, :smoothed, :caught]
  expect verdicts(classic(), [(0, 700), (30, 2000), (59, 1600), (60, 1100), (100, 500)])
    == [:caught, :drifted, :caught, :caught]
  expect verdicts(classic(), [(0, 700), (40, 1700), (41, 1200), (100, 500)])
    == [:caught, :skipped, :caught, :caught]
}

test "the tremor in a flat line isn't taken for a move" {
  shaky = verdicts(classic(), [(0, 900), (30, 980), (59, 980), (60, 940), (100, 890)])
  expect shaky == [:flattened, :caught, :flattened, :flattened]
}

test "a reversed move that makes the drawing taller doesn't make the others look flat" {
  call = Call {
    start: 3,
    moves: [rise(12, 30), break_down(12), rise(12, 30), break_down(12), rise(4, 30)],
  }

  drawing = through([(0, 0), (30, 1200), (31, 2400), (61, 3600), (62, 4800), (92, 5200)])
  expect review_line(call, drawing).notes[4].verdict == :caught
}

test "a swoop that the call doesn't have spoils a copy" {
  drawing = through([
    (0, 700), (30, 1700), (38, 1700), (44, 700), (50, 1700), (59, 1700), (60, 1200), (100, 500),
  ])
  expect not review_line(classic(), drawing).is_good_copy()
}

test "a good copy reaches all three pass marks" {
  barely = Review { shape: 70, range: 50, timing: 50, notes: [], cuts: [] }
  expect barely.is_good_copy()
  expect not Review { ..barely, shape: 69 }.is_good_copy()
  expect not Review { ..barely, range: 49 }.is_good_copy()
  expect not Review { ..barely, timing: 49 }.is_good_copy()
}

test "any scribble gets scores from 0 to 100" (scribble: List<i16>) {
  review =
    review_line(classic(), scribble.map(pitch => Int(pitch)) + List.filled(shortest_drawing, 0))
  for skill in Skill.all { expect 0 <= review.score(skill) <= 100 }
}
