import random
import ./drawings { through }

fn corners_of(line: [Int]) -> List<Int> {
  List.filled_by(line.size, tick => tick).filter(tick => is_corner(line, tick))
}

test "a line has a corner where it turns, levels off or breaks, and not where it changes pace" {
  line = through([(0, 0), (20, 900), (40, 1100), (60, 1100), (80, 600), (81, 300), (101, 0)])
  expect corners_of(line) == [0, 40, 60, 80, 81, 101]
}

test "a tremor of up to a quarter of a semitone puts no corner in a hold or a slide" (seed: u32) {
  var rng = random.new(seed)
  for cents in [0, 600, -600, 2400, -2400] {
    line = through([(0, 0), (60, cents)]).map(pitch => pitch + rng.between(-25, 25))

    // Within half a second of an end, a slide may have too little left to tell it from a hold.
    expect corners_of(line).all(tick => tick % 60 == 0 or (cents != 0 and not (12 <= tick <= 48)))
  }
}

test "a nearly level start is only a wobble unless it lasts a fifth of a second" {
  expect corners_of(through([(0, 20), (4, 0), (24, 900)])) == [0, 24]
  expect corners_of(through([(0, 20), (5, 0), (25, 900)])) == [0, 5, 25]
  expect corners_of(through([(0, 0), (4, 0), (24, 900)])) == [0, 4, 24]
}

test "a cut goes out to the end of its slide, unless it's just inside a lead-in or tail" {
  line = through([(0, 600), (12, 0), (37, 800), (67, 800), (92, 0), (104, 600)])
  expect with_ends_at_corners(line, [25, 37, 67, 80]) == [12, 37, 67, 92]
  expect with_ends_at_corners(line, [5, 37, 67, 99]) == [12, 37, 67, 92]
  expect with_ends_at_corners(line, [5, 12, 92, 99]) == [0, 12, 92, 104]
}
