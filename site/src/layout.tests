// The page fits its window. Howling back never scrolls it, and a long review leaves the sky and its
// scores in view.
import test_tabs { BrowserTab, css, wait }
import ./call { Call }
import ./playing {
  SilentSpeaker, draw, open_with_tarn, prompt, ready_to_draw, reversed_break, scores, too_deep,
}
import ./samples { break_down, fall, hold, rise, shallow }
import ./voice { Speaker }

with test_tabs, Speaker = SilentSpeaker {}

// A level line is ready to be howled back, and will miss five of the call's six moves.
fn with_level_line(width: Int, height: Int) -> BrowserTab {
  moves = [rise(10, 20), break_down(5), fall(5, 20), hold(27), rise(7, 20), fall(4, 16)]
  tab = open_with_tarn(call: Call { start: 12, moves })
  tab.resize(width, height)
  tab.set_reduced_motion(true)
  tab.click("Listen")
  wait(5s)
  draw(tab, [(2, 1200), (100, 1200)])
  tab
}

fn scrolled(tab: BrowserTab) -> F64 { -tab.bounding_box(css(".scene")).y }

fn is_in_view(tab: BrowserTab, selector: Str, height: Int) -> Bool {
  tab.count(css(selector)) > 0
    and tab.bounding_boxes(css(selector)).all(box => 0.0 <= box.y <= F64(height) - box.height)
}

test "a long review keeps the outcome, the scores, the sky and the buttons on a small laptop" {
  (width, height) = each((1366, 650), (1280, 600))
  tab = with_level_line(width, height)
  tab.click("Howl back")
  expect scrolled(tab) == 0.0 and tab.is_focused("Try again")
  expect prompt(tab) == "Tarn tilts an ear. That wasn’t quite the shape."
  expect scores(tab) == ["27", "0", "97"]
  expect is_in_view(tab, ".prompt, .scores, #sky, .controls", height)
}

test "the last move of a long review can be reached by the wheel, and by Tab" {
  tab = with_level_line(1366, 650)
  tab.click("Howl back")
  last = ".moves li:last-child .practise"
  if each(true, false) {
    tab.scroll_by(css(".scores"), 0.0, 1000.0)
    wait(1s)
  } else {
    // Slow, the six moves and five of Practise come after "Try again".
    for _ in 0..12 { tab.press("tab") }
    expect tab.is_focused(css(last))
  }

  expect is_in_view(tab, "#sky", 650)
  (button, panel) = (tab.bounding_box(css(last)), tab.bounding_box(css("aside")))
  expect panel.y <= button.y <= min(panel.y + panel.height, 650.0) - button.height
  tab.click(css(last))
  expect tab.has_text(css(".lesson"), "Practising falls")
}

test "Enter doesn't scroll a phone on its side, though the buttons are off the screen" {
  tab = with_level_line(932, 370)
  before = scrolled(tab)
  expect not is_in_view(tab, ".controls", 370)
  tab.press("enter")
  expect scrolled(tab) == before and tab.is_focused("Try again")
}

test "in a window of any size, howling back scrolls nothing and loses nothing from view" {
  set_time_limit(120s)
  (width, height) = each(
    (1920, 950),
    (1024, 540),
    (900, 700),
    (932, 370),
    (844, 400),
    (667, 400),
    (800, 600),
    (390, 760),
  )
  tab = with_level_line(width, height)
  if not is_in_view(tab, ".controls", height) {
    tab.scroll_by(css("h1"), 0.0, 160.0)
    wait(1s)
  }

  (before, was_in_view) = (scrolled(tab), is_in_view(tab, "#sky, .controls", height))
  expect was_in_view == (height > 370)
  tab.click("Howl back")
  expect scrolled(tab) == before and tab.is_focused("Try again")
  expect not tab.overflows_horizontally(css("html, .controls, aside"))
  if was_in_view {
    expect is_in_view(tab, ".prompt, .scores, #sky, .controls", height)
  }
}

test "the page fits the window, and the sky stays still under the pen" {
  tab = ready_to_draw()
  tab.resize(each(320, 900), 700)
  sky = tab.bounding_box(css("#sky"))
  draw(tab, reversed_break[1..])
  expect tab.bounding_box(css("#sky")) == sky
  expect not tab.overflows_horizontally(css("html, header, .controls, aside"))
  tab.click("Howl back")
  expect not tab.overflows_horizontally(css("html, header, .controls, aside"))
}

test "on a phone the review is straight under the buttons, and its scores need no scrolling" {
  tab = ready_to_draw(call: shallow())
  tab.resize(390, 760)
  draw(tab, too_deep)
  tab.click("Howl back")
  expect scores(tab) == ["94", "20", "100"]
  (buttons, review) = (tab.bounding_box(css(".controls")), tab.bounding_box(css("aside")))
  expect tab.bounding_box(css(".scene")).y == 0.0
  expect 0.0 <= review.y - (buttons.y + buttons.height) <= 16.0
  expect tab.bounding_boxes(css(".scores > div")).all(score => score.y + score.height <= 760.0)
  expect tab.bounding_box(css(".valley")).y >= review.y + review.height
}
