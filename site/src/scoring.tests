import ./drawings { through }
import ./review { shortest_drawing }
import ./reviewer { review_line }
import ./samples { classic }

fn scores(drawing: [Int]) -> (Int, Int, Int) {
  review = review_line(classic(), drawing)
  (review.shape, review.range, review.timing)
}

test "an exact copy scores full marks at any height" (cents: i16) {
  expect scores(classic().contour().map(pitch => pitch + cents)) == (100, 100, 100)
}

test "a copy that's twice as tall loses only range" {
  expect scores(classic().contour().map(pitch => 2 * pitch)) == (100, 50, 100)
}

test "a copy with a hurried rise and a long hold loses only timing" {
  on_time = scores(through([(0, 700), (30, 1700), (59, 1700), (60, 1200), (100, 500)]))
  hurried = scores(through([(0, 700), (10, 1700), (59, 1700), (60, 1200), (100, 500)]))
  expect on_time.0 >= 90 and on_time.2 == 100

  // The rise is a fifth of the call too short, and the hold is a fifth too long.
  expect hurried == (on_time.0, 100, 60)
}

test "a copy that's half as long loses a quarter of its timing" {
  // Its break takes twice the share of the time, which costs two more points before that.
  expect scores(through([(0, 700), (15, 1700), (29, 1700), (30, 1200), (50, 500)])).2 == 73
}

test "a swoop that the call doesn't have spoils a copy" {
  drawing = through([
    (0, 700), (30, 1700), (38, 1700), (44, 700), (50, 1700), (59, 1700), (60, 1200), (100, 500),
  ])
  expect not review_line(classic(), drawing).is_good_copy()
}

test "any scribble gets scores from 0 to 100" (scribble: List<i16>) {
  review =
    review_line(classic(), scribble.map(pitch => Int(pitch)) + List.filled(shortest_drawing, 0))
  for skill in Skill.all { expect 0 <= review.score(skill) <= 100 }
}
