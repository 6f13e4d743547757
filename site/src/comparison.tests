import test_tabs { BrowserTab, css, wait }
import ./playing { SilentSpeaker, answer, line, ready_to_draw, reversed_break }
import ./voice { Speaker }

with test_tabs, Speaker = SilentSpeaker {}

// The points of a line at some of its ticks.
fn corners(tab: BrowserTab, class: Str, ticks: [Int]) -> List<Text> {
  path = line(tab, class).replace("M", "")
  points = path.split('L').list()
  ticks.map(tick => "{points[tick]}")
}

test "the call is hidden until the review, where the drawing stretches onto it and back" {
  tab = ready_to_draw()
  expect tab.count(css("#sky .call")) == 0
  answer(tab, [(0, 200), (10, 1200), (50, 1200), (51, 700), (70, 0)], raised_by: 100)
  wait(2s)
  sung: List<Text> = ["0.0 340.0", "240.0 140.0", "472.0 140.0", "480.0 240.0", "800.0 380.0"]
  expect corners(tab, "call", [0, 30, 59, 60, 100]) == sung
  expect corners(tab, "drawing", [0, 10, 50, 51, 70]) == sung
  expect tab.count(css(`.tie[d="M240.0 140.0L240.0 140.0"]`)) == 1
  tab.click("Aligned")
  wait(2s)
  expect corners(tab, "drawing", [0, 10, 70]) == ["40.0 420.0", "120.0 220.0", "600.0 460.0"]
  expect tab.count(css(`.tie[d="M240.0 140.0L120.0 220.0"]`)) == 1
}

test "each move's number is over its middle" {
  tab = ready_to_draw()
  answer(tab, reversed_break)
  sky = tab.bounding_box(css("#sky"))
  middles = tab.bounding_boxes(css(".move-number")).map(box => box.x + box.width / 2.0 - sky.x)
  expect middles.map(x => (100.0 * x / sky.width).round()) == [12.0, 36.0, 48.0, 64.0]
  expect tab.texts(css(".move-number")) == ["1", "2", "3", "4"]
}

test "a missed move is shaded, and a spark follows whichever line is sounding" {
  tab = ready_to_draw()
  answer(tab, reversed_break)
  expect tab.attribute(css(".band.missed"), "x") == "472"
  expect tab.count(css(".drawing .spark")) == 1 and tab.count(css(".call .spark")) == 0
  tab.click("Hear the wolf")
  wait(1.8s)
  expect tab.count(css(".drawing .spark")) == 0
  expect (tab.attribute(css(".call .spark"), "d") else "").ends_with(" 140.0")
}
