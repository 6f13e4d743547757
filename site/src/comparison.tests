import test_tabs { BrowserTab, css, wait }
import ./call { Call }
import ./playing {
  SilentSpeaker, answer, line, ready_to_draw, reversed_break, review_on_page, scores, too_deep,
}
import ./samples { break_up, fall, hold, rise, shallow }
import ./voice { Speaker }

with test_tabs, Speaker = SilentSpeaker {}

// The points of a line at some of its ticks.
fn corners(tab: BrowserTab, class: Str, ticks: [Int]) -> List<Text> {
  path = line(tab, class).replace("M", "")
  points = path.split('L').list()
  ticks.map(tick => "{points[tick]}")
}

test "the call is hidden until the review, where the drawing stretches onto it and back" {
  tab = ready_to_draw()
  expect tab.count(css("#sky .call")) == 0
  answer(tab, [(0, 200), (10, 1200), (50, 1200), (51, 700), (70, 0)], raised_by: 100)
  wait(2s)
  sung: List<Text> = ["0.0 340.0", "240.0 140.0", "472.0 140.0", "480.0 240.0", "800.0 380.0"]
  expect corners(tab, "call", [0, 30, 59, 60, 100]) == sung
  expect corners(tab, "drawing", [0, 10, 50, 51, 70]) == sung
  expect tab.count(css(`.tie[d="M240.0 140.0L240.0 140.0"]`)) == 1
  tab.click("Aligned")
  wait(2s)
  expect corners(tab, "drawing", [0, 10, 70]) == ["40.0 420.0", "120.0 220.0", "600.0 460.0"]
  expect tab.count(css(`.tie[d="M240.0 140.0L120.0 220.0"]`)) == 1
}

test "each move's number is over its middle" {
  tab = ready_to_draw()
  answer(tab, reversed_break)
  sky = tab.bounding_box(css("#sky"))
  middles = tab.bounding_boxes(css(".move-number")).map(box => box.x + box.width / 2.0 - sky.x)
  expect middles.map(x => (100.0 * x / sky.width).round()) == [12.0, 36.0, 48.0, 64.0]
  expect tab.texts(css(".move-number")) == ["1", "2", "3", "4"]
}

test "a missed move is shaded, and a spark follows whichever line is sounding" {
  tab = ready_to_draw()
  answer(tab, reversed_break)
  expect tab.attribute(css(".band.missed"), "x") == "472"
  expect tab.count(css(".drawing .spark")) == 1 and tab.count(css(".call .spark")) == 0
  tab.click("Hear the wolf")
  wait(1.8s)
  expect tab.count(css(".drawing .spark")) == 0
  expect (tab.attribute(css(".call .spark"), "d") else "").ends_with(" 140.0")
}

test "the stretched line runs level across a first or last move that's left out" {
  tab = ready_to_draw(call: Call { start: 5, moves: [rise(9, 30), fall(6, 30), rise(9, 40)] })
  tab.set_reduced_motion(true)
  answer(tab, [(0, 1400), (30, 800), (70, 1700)])
  wait(1s)
  expect corners(tab, "drawing", [0, 1, 31, 71])
    == ["0.0 245.0", "240.0 245.0", "480.0 365.0", "800.0 185.0"]
  tab.click("Try again")
  wait(5s)
  answer(tab, [(0, 500), (30, 1400), (60, 800)])
  wait(1s)
  expect corners(tab, "drawing", [0, 30, 60, 61])
    == ["0.0 335.0", "240.0 155.0", "480.0 275.0", "800.0 275.0"]
}

test "a break after a move that's left out is still a break in the stretched line" {
  moves = [hold(20), fall(6, 30), break_up(5), hold(25), fall(7, 30)]
  tab = ready_to_draw(call: Call { start: 12, moves })
  tab.set_reduced_motion(true)
  answer(tab, [(0, 1200), (20, 1200), (21, 1700), (46, 1700), (76, 1000)])
  wait(1.2s)
  expect tab.attribute(css(".band.missed"), "x") == "160"

  // Four of the six corners are six semitones above the call's, so the line is slid down by four.
  expect corners(tab, "drawing", [0, 20, 21, 22, 47, 77])
    == ["0.0 320.0", "160.0 320.0", "400.0 320.0", "408.0 220.0", "608.0 220.0", "848.0 360.0"]
  expect tab.count(css(`.tie[d="M160.0 240.0L160.0 320.0"]`)) == 1
  expect tab.count(css(`.tie[d="M400.0 360.0L400.0 320.0"]`)) == 1
  expect (tab.attribute(css(".drawing .spark"), "d") else "").ends_with(" 220.0")
  tab.click("Aligned")
  wait(1s)
  expect corners(tab, "drawing", [20, 21, 22]) == ["200.0 240.0", "200.0 240.0", "208.0 140.0"]
}

test "a line that would be slid out of the sky takes the call with it, until they're unaligned" {
  tab = review_on_page(shallow(), [too_deep])
  expect scores(tab) == ["94", "20", "100"]

  // The line is slid down by seven semitones, and then both are raised by six.
  expect corners(tab, "call", [0, 35, 105]) == ["0.0 220.0", "280.0 300.0", "840.0 220.0"]
  expect corners(tab, "drawing", [0, 35, 105]) == ["0.0 60.0", "280.0 460.0", "840.0 60.0"]
  expect tab.count(css(`.tie[d="M280.0 300.0L280.0 460.0"]`)) == 1
  tab.click("Aligned")
  expect corners(tab, "call", [0, 35]) == ["0.0 340.0", "280.0 420.0"]
  expect corners(tab, "drawing", [0, 35]) == ["16.0 40.0", "296.0 440.0"]
}

test "a line that's taller than the sky is shrunk into it, and so is the call" {
  tab = review_on_page(shallow(), [[(2, 2200), (37, -800), (72, -800), (107, 2200)]])

  // The sky now shows 32 semitones, so the call's four are 60 units and the line's thirty are 450.
  expect corners(tab, "call", [0, 35]) == ["0.0 210.0", "280.0 270.0"]
  expect corners(tab, "drawing", [0, 35]) == ["0.0 15.0", "280.0 465.0"]
}
