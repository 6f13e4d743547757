// A small hook as the pen lifts costs no tick.
import test_tabs { css }
import ./call { Call }
import ./playing { SilentSpeaker, review_on_page }
import ./samples { break_up, fall, hold, rise }
import ./voice { Speaker }

fn hold_first() -> Call {
  Call { start: 7, moves: [hold(27), break_up(5), fall(9, 27), rise(9, 23), fall(9, 27)] }
}

test "a hold that ends in a hook is ticked, and isn't an addition"
    with test_tabs, Speaker = SilentSpeaker {} {
  tab = review_on_page(hold_first(), [
    [(2, 700), (28, 700), (29, 800)],
    [(30, 1200), (57, 300), (80, 1200), (107, 300)],
  ])
  expect tab.count(css(".caught")) == 5 and tab.texts(css(".leftover")) == []
  expect tab.is_visible("Your pack 1 of 8")
}

test "the same hold is ticked though the last fall is drawn level"
    with test_tabs, Speaker = SilentSpeaker {} {
  tab = review_on_page(hold_first(), [
    [(2, 700), (28, 700), (29, 800)],
    [(30, 1200), (57, 300), (80, 1200), (107, 1200)],
  ])
  expect tab.texts(css(".caught strong")) == ["Hold", "Break up", "Fall", "Rise"]
  expect tab.texts(css(".leftover")) == []
}

test "a hold that's hardly there is skipped" with test_tabs, Speaker = SilentSpeaker {} {
  tab = review_on_page(hold_first(), [
    [(2, 700), (4, 700)],
    [(5, 1200), (32, 300), (55, 1200), (82, 300)],
  ])
  expect tab.texts(css(".remark"))[0] == "Skipped: you barely paused"
  expect tab.count(css(".caught")) == 4
}
