import test_tabs { css, role, wait }
import ./playing {
  SilentSpeaker, answer, corners_heard, last_played, name_of_step, open_with_tarn, ready_to_draw,
  reversed_break, review_on_page, scores, smoothed_break, tarns_corners,
}
import ./samples { classic }
import ./voice { Speaker }

with test_tabs, Speaker = SilentSpeaker {}

test "each example sounds like its name" {
  tab = open_with_tarn()
  tab.click("Rise")
  expect corners_heard() == [(0, 800), (32, 1600)]
  tab.click("Fall")
  expect corners_heard() == [(0, 1600), (32, 800)]
  tab.click("Break up")
  expect corners_heard() == [(0, 800), (16, 800), (17, 1600), (33, 1600)]
  tab.click("Break down")
  expect corners_heard() == [(0, 1600), (16, 1600), (17, 800), (33, 800)]
  tab.click("Hold")
  expect corners_heard() == [(0, 1200), (32, 1200)]
}

test "after a break down is reversed, the guide says so and the next call has two" {
  tab = ready_to_draw()
  expect tab.count(css(".tries")) == 0 and tab.count(css(".weak")) == 0
  answer(tab, reversed_break)
  tab.click("Call another wolf")
  pitches = copy last_played()[0].pitches
  expect corners_heard()[1..]
      .count(((tick, pitch)) => name_of_step(pitch - pitches[tick - 1]) == "Break down")
    >= 2
  expect tab.texts(css(".advice"))
    == ["Lately you’ve reversed downward breaks, so each new wolf sings at least two."]
  expect tab.is_visible(role(:img, "Break down: missed 1 of the last 1"))
  expect tab.is_visible(role(:img, "Rise: missed 0 of the last 1"))
  expect tab.texts(css("li.weak .example")) == ["Break down"]
    and tab.count(css(".tries .cross")) == 1
}

test "a weakness outlasts a successful retry and a new night" {
  tab = ready_to_draw()
  answer(tab, reversed_break)
  tab.click("Try again")
  wait(5s)
  answer(tab, tarns_corners)
  tab.click("Start over")
  tab.click("Let them go")
  expect tab.is_visible("Your pack 0 of 8") and tab.texts(css("li.weak .example")) == ["Break down"]
}

test "a smoothed break has the review's dash in the record, and isn't a miss" {
  tab = review_on_page(classic(), [smoothed_break])
  expect scores(tab) == ["82", "100", "76"]
  expect tab.count(css(".moves .tick")) == 3 and tab.count(css(".moves li:nth-child(3) .dash")) == 1
  tab.click("Next wolf")
  expect tab.count(css(".tries .tick")) == 2 and tab.count(css(".tries .cross")) == 0
  expect tab.count(css(`[aria-label="Break down: missed 0 of the last 1"] .dash`)) == 1
  expect tab.count(css(".weak")) == 0
}
