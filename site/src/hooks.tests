// A small hook as the pen lifts costs no tick.
import random { Rng }
import test_tabs { css }
import ./call { Call }
import ./drawings {
  attempt_at, corners_of_call, curved_and_straight, through, traced, with_move_scaled,
}
import ./playing { SilentSpeaker, review_on_page }
import ./samples { break_up, fall, hold, rise, slides_of, wolf_or_pup }
import ./voice { Speaker }

test "a hook is straightened, along with the gap that holds it" {
  hooked = through([(0, 0), (8, 0), (10, 100), (13, 100), (14, 500), (24, 900), (25, 840)])
  expect unhooked(hooked, Seams { lifts: [14], gaps: [11, 12, 13], brief_gaps: [11, 12, 13] })
    == through([(0, 0), (13, 0), (14, 500), (25, 940)])
}

test "a line with no hook is left alone, and so is a longer tail" {
  line = through([(0, 0), (20, 800), (21, 300), (40, 1060), (44, each(1220, 1060, 800))])
  expect unhooked(line, Seams { lifts: [21], gaps: [], brief_gaps: [] }) == line
}

fn hold_first() -> Call {
  Call { start: 7, moves: [hold(27), break_up(5), fall(9, 27), rise(9, 23), fall(9, 27)] }
}

test "a hold that ends in a hook is ticked, and isn't an addition"
    with test_tabs, Speaker = SilentSpeaker {} {
  tab = review_on_page(hold_first(), [
    [(2, 700), (28, 700), (29, 800)],
    [(30, 1200), (57, 300), (80, 1200), (107, 300)],
  ])
  expect tab.count(css(".caught")) == 5 and tab.texts(css(".leftover")) == []
  expect tab.is_visible("Your pack 1 of 8")
}

test "the same hold is ticked though the last fall is drawn level"
    with test_tabs, Speaker = SilentSpeaker {} {
  tab = review_on_page(hold_first(), [
    [(2, 700), (28, 700), (29, 800)],
    [(30, 1200), (57, 300), (80, 1200), (107, 1200)],
  ])
  expect tab.texts(css(".caught strong")) == ["Hold", "Break up", "Fall", "Rise"]
  expect tab.texts(css(".leftover")) == []
}

test "a hold that's hardly there is skipped" with test_tabs, Speaker = SilentSpeaker {} {
  tab = review_on_page(hold_first(), [
    [(2, 700), (4, 700)],
    [(5, 1200), (32, 300), (55, 1200), (82, 300)],
  ])
  expect tab.texts(css(".remark"))[0] == "Skipped: you barely paused"
  expect tab.count(css(".caught")) == 4
}

// Reviews a line whose pen is lifted to reach each of these ticks, and hooks up or down by a
// semitone in the last one to three ticks of every stroke.
fn review_with_hooks(call: Call, take line: List<Int>, lifts: [Int], edit rng: Rng) -> Review {
  for next in lifts + [line.size] {
    (ticks, cents) = (rng.between(1, 3), [100, -100][rng.below(2)])
    for tick in 1..=ticks { line[next - 1 - ticks + tick] += cents * tick / ticks }
  }

  attempt_at(call, traced(line, [], lifts: lifts)).review
}

// The ticks at which each break lands.
fn landings(call: Call) -> List<Int> {
  joints = call.joints()
  joints[1..].filter(tick => joints.has(tick - 1))
}

test "a copy with a hook at the end of every stroke is all ticked, with nothing added" {
  set_time_limit(120s)
  var rng = random.new(each(0..4))
  for _ in 0..30 {
    call = wolf_or_pup(edit rng)
    after_corners = call.joints()[1..call.moves.size].map(tick => tick + 1)
    stroke_per_move = after_corners.filter(tick => not landings(call).has(tick - 1))
    for line in curved_and_straight(call) {
      for lifts in [landings(call), stroke_per_move] {
        review = review_with_hooks(call, line, lifts, edit rng)
        expect (call, review.ticks_all() and review.is_good_copy()) == (call, true)
        expect review.cuts[0] == 0 and review.cuts[call.moves.size] >= line.size - 4
      }
    }
  }
}

test "hooks cost no tick in a line that has one slide level either" {
  set_time_limit(120s)
  var rng = random.new(each(0..4))
  for _ in 0..20 {
    call = wolf_or_pup(edit rng)
    for level in slides_of(call) {
      corners = with_move_scaled(corners_of_call(call), level, 0)
      review = review_with_hooks(call, through(corners), landings(call), edit rng)
      expect (call, level, review.marks_only(level, :flattened)) == (call, level, true)
    }
  }
}
