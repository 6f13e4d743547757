// A lesson goes on whatever another tab does.
import json
import test_tabs { BrowserTab, css, open_tab, wait }
import ./playing {
  SilentSpeaker, answer, answer_pups, draw, finish_lesson, last_played, line, night_with,
  open_with_tarn, ready_to_draw, results_beside, review_on_page, scores, smoothed_break,
  tarns_corners,
}
import ./samples { classic }
import ./voice { Speaker }

with test_tabs, Speaker = SilentSpeaker {}

fn notices(tab: BrowserTab) -> Int {
  tab.count(css(".toast"), showing: "The night has moved on in another tab.")
}

fn second_tab() -> BrowserTab {
  tab = open_tab("/")
  tab.set_frame_rate(4)
  tab
}

test "a lesson goes on while another tab wins the wolf, and neither loses anything" {
  set_time_limit(240s)
  (first, second) = (ready_to_draw(), second_tab())
  second.click("Listen")
  wait(5s)
  draw(first, tarns_corners)
  first.click("Practise rises")
  wait(3.5s)
  draw(first, [(10, 400), (11, 400)])
  answer(second, tarns_corners)
  wait(1s)
  expect first.texts(css(".member")) == ["Tarn"] and notices(first) == 0
  expect line(first, "drawing") == "M80.0 400.0L88.0 400.0"
  first.click("Clear")
  first.click("Hear the pup")
  _ = answer_pups(first, "//////")
  wait(1s)
  first.click("Back to the wolves")
  expect notices(first) == 1 and first.is_visible("Listen")

  // A result doesn't move the night on, so the other tab keeps its review.
  expect scores(second) == ["97", "100", "100"]
  second.click("Next wolf")
  for _ in 0..2 {
    for tab in [first, second] {
      expect tab.texts(css(".member")) == ["Tarn"]
      expect results_beside(tab, "Rise") == ["6 of 6, smallest 3"]
      tab.reload()
    }
  }
}

test "two tabs' lessons both leave their results" {
  set_time_limit(240s)
  (first, second) = (open_with_tarn(), second_tab())
  first.click("Practise rises")
  _ = answer_pups(first, "/////")
  finish_lesson(second, "rises", "______")
  first.click("Next pup")
  _ = answer_pups(first, "/")
  wait(1s)
  first.click("Back to the wolves")
  for tab in [first, second] {
    expect results_beside(tab, "Rise") == ["0 of 6", "6 of 6, smallest 3"]
  }
}

test "going back finds the night as it now is, even in a tab that didn't hear of the change" {
  tab = review_on_page(classic(), [smoothed_break])
  tab.click("Practise downward breaks")
  tab.store(:local, "night", json.encode(night_with(2)), is_heard: each(true, false))
  wait(1s)
  tab.click("Back to the wolves")
  expect notices(tab) == 1 and tab.is_visible("Listen") and tab.is_visible("Your pack 2 of 8")
}

test "another tab's miss leaves the drawing to come back to" {
  set_time_limit(120s)
  (first, second) = (ready_to_draw(), second_tab())
  draw(first, [(10, 400), (11, 400)])
  first.click("Practise rises")
  second.click("Listen")
  wait(5s)
  answer(second, [(0, 700), (100, 700)])
  wait(1s)
  first.click("Back to the wolves")
  expect notices(first) == 0 and line(first, "drawing") == "M80.0 400.0L88.0 400.0"
  first.click("Hear the wolf")
  expect last_played()[0].pitches == classic().contour()
}
