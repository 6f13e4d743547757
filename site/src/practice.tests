import test_tabs { css, role, wait }
import ./call { Call }
import ./playing {
  SilentSpeaker, answer_pup, answer_pups, corners_heard, draw, forgotten_break, last_played, line,
  night_with, open_night, open_with_tarn, prompt, ready_to_draw, record, results_beside,
  review_on_page, scores, smoothed_break, tarns_corners,
}
import ./samples { classic, climbing, fall, hold, rise }
import ./voice { Speaker, Voice }

with test_tabs, Speaker = SilentSpeaker {}

test "a lesson's middle moves follow the answers, and its sixth review gives the result" {
  set_time_limit(120s)
  tab = open_night(night_with(0))
  night = tab.stored(:local, "night")
  expect tab.count(css(".practise")) == 4
  tab.click("Practise rises")
  sung = answer_pups(tab, "//___/")
  expect sung.map(cents => cents.abs()) == [900, 700, 500, 700, 900, 900]
  expect sung.count(cents => cents > 0) == 4
  expect tab.texts(css(".result strong")) == ["3 of 6, smallest 7"]
  expect tab.is_visible("Practising rises: pup 6 of 6") and not tab.is_visible("Next pup")
  tab.click("Back to the wolves")
  expect tab.is_visible("Listen") and tab.count(css(".tries")) == 0
  expect tab.stored(:local, "night") == night
}

test "a pup's review has its scores and moves, but no pass marks, joining or second try" {
  tab = open_with_tarn()
  tab.click("Practise falls")
  expect prompt(tab) == "Pup 1 is calling. Just listen…" and tab.count(css("#sky .call")) == 0
  is_level = each(false, true)
  way = if answer_pup(tab, is_level: is_level) > 0 { "rise" } else { "fall" }
  ending = if is_level { ". Press it to compare." } else { ", and you caught it." }
  expect prompt(tab) == "The middle move was a {way}{ending}"
  expect tab.count(css(".score")) == 3 and tab.count(css(".move")) == 3
  expect tab.count(css(".mark, .short, .result, .practise")) == 0
  expect not tab.has_text(css("aside"), "needs") and tab.is_visible("Your pack 0 of 8")
  expect tab.texts(css(".controls button"))
    == ["Hear the pup", "Hear mine", "Next pup", "Back to the wolves"]
  tab.press("2")
  expect last_played().map(voice => voice.singer) == [:caller, :listener]
}

test "a pup can be heard, drawn and answered by keys" {
  tab = open_with_tarn()
  tab.click("Practise upward breaks")
  pup = last_played()
  tab.press("w")
  expect Speaker.play.calls.size == 2 and last_played() == pup
  wait(3.5s)
  for key in "right right shift+up right right up ctrl+z enter".split(' ') { tab.press(key) }
  expect corners_heard() == [(0, 1000), (16, 1000), (17, 1600), (33, 1600)]
  wait(1s)
  tab.press("enter")
  expect tab.is_visible("Practising upward breaks: pup 2 of 6") and tab.is_focused(css("#sky"))
  expect line(tab, "drawing") == "" and tab.is_disabled("Undo")
}

test "going back finds the drawing, its Undo and its wolf, whose answer is still a first try" {
  set_time_limit(120s)
  tab = ready_to_draw()
  draw(tab, tarns_corners[..3])
  first_stroke = line(tab, "drawing")
  draw(tab, tarns_corners[3..])
  both_strokes = line(tab, "drawing")
  tab.click("Practise falls")
  expect line(tab, "drawing") == "" and tab.is_disabled("Undo")
  _ = answer_pups(tab, "/_")
  tab.click("Back to the wolves")
  expect line(tab, "drawing") == both_strokes and tab.is_focused(css("#sky"))
  tab.click("Undo")
  expect line(tab, "drawing") == first_stroke
  tab.click("Hear the wolf")
  expect last_played() == [Voice { singer: :caller, pitches: classic().contour() }]
  wait(5s)
  draw(tab, tarns_corners[3..])
  tab.click("Howl back")
  wait(1s)
  tab.click("Next wolf")
  expect tab.count(css(".tries .tick")) == 3 and results_beside(tab, "Fall") == []
  expect tab.is_visible(role(:img, "Fall: missed 0 of the last 1"))
}

test "a lesson that's begun during another still goes back to the wolf, and hushes its pup" {
  tab = ready_to_draw()
  draw(tab, [(10, 400), (11, 400)])
  tab.click("Practise falls")
  wait(3.5s)
  draw(tab, [(20, 900), (40, 900)])
  tab.click("Practise rises")
  expect tab.is_visible("Practising rises: pup 1 of 6") and line(tab, "drawing") == ""
  hushes = Speaker.hush.calls.size
  tab.click("Back to the wolves")
  expect line(tab, "drawing") == "M80.0 400.0L88.0 400.0"
  expect Speaker.hush.calls.size > hushes and tab.count(css(".howling")) == 0
}

test "starting over ends a lesson, but only if it's confirmed" {
  tab = open_night(night_with(1))
  tab.click("Practise rises")
  tab.click("Start over")
  tab.click("Keep my pack")
  expect tab.is_visible("Back to the wolves")
  wait(1s)
  tab.click("Start over")
  tab.click("Let them go")
  expect tab.is_visible("Listen") and not tab.is_visible("Back to the wolves")
}

test "a forgotten break is practised from its review, which is there again afterward" {
  set_time_limit(120s)
  tab = review_on_page(climbing(), [forgotten_break])
  expect tab.count(css(".practise")) == 1 and tab.count(css(".missed .practise")) == 1
  (night, review) = (tab.stored(:local, "night"), tab.texts(css("aside, .prompt")))
  tab.click("Practise upward breaks")
  sung = answer_pups(tab, "//////")
  expect sung.map(cents => cents.abs()) == [900, 700, 500, 300, 300, 300]
  expect sung.count(cents => cents > 0) == 4
  expect tab.texts(css(".sung strong"))[1].starts_with("Break")
  expect tab.texts(css(".result strong")) == ["6 of 6, smallest 3"]
  wait(1s)
  tab.click("Back to the wolves")
  expect scores(tab) == ["53", "73", "98"] and tab.texts(css("aside, .prompt")) == review
  expect tab.is_visible("Your pack 0 of 8") and tab.stored(:local, "night") == night
  wait(1s)
  tab.click("Try again")
  expect record(tab) == ["Rise: missed 0 of the last 2", "Break up: missed 1 of the last 1"]
  wait(5s)
  playing.answer(tab, corners_heard())
  expect tab.is_visible("Your pack 1 of 8")
  tab.reload()
  expect record(tab) == ["Rise: missed 0 of the last 2", "Break up: missed 1 of the last 1"]
}

test "a wolf that has joined keeps its review, its line and its switches through a lesson" {
  tab = review_on_page(classic(), [smoothed_break])
  tab.click("Aligned")
  (drawn, heard) = (line(tab, "drawing"), last_played())
  tab.click("Practise downward breaks")
  _ = answer_pup(tab)
  tab.click("Slow")
  tab.click("Back to the wolves")
  expect scores(tab) == ["82", "100", "76"] and tab.is_focused("Next wolf")
  expect not tab.is_checked("Aligned") and not tab.is_checked("Slow")
  expect line(tab, "drawing") == drawn
  tab.click("Hear mine")
  expect last_played() == heard
}

test "a hold isn't offered for practice, even if it isn't ticked" {
  call = Call { start: 15, moves: [fall(9, 40), hold(22), rise(9, 49)] }
  tab = review_on_page(call, [[(0, 1500), (40, 600), (51, 1000), (62, 600), (111, 1500)]])
  expect tab.count(css(".dash")) == 1 and tab.count(css(".practise")) == 0
}

test "on a phone, a lesson starts with its prompt, its sky and its way back in view" {
  tab = review_on_page(climbing(), [forgotten_break])
  tab.resize(320, 700)
  if each(false, true) { tab.click("Try again") }
  tab.click("Practise upward breaks")
  wait(1s)
  expect tab.is_focused(css("#sky")) and not tab.overflows_horizontally(css("html, .controls"))
  for part in tab.bounding_boxes(css(".prompt, #sky, .lesson")) {
    expect 0.0 <= part.y and part.y + part.height <= 700.0
  }
}

test "a lesson loses no wolf that there was no room to save" {
  tab = ready_to_draw()
  tab.set_storage_full(true)
  draw(tab, smoothed_break)
  tab.click("Howl back")
  tab.click("Practise downward breaks")
  _ = answer_pup(tab)
  tab.click("Back to the wolves")
  expect tab.is_visible("Your pack 1 of 8") and scores(tab) == ["82", "100", "76"]
}
