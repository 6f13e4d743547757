import json
import test_tabs { BrowserTab, css, open_tab, wait }
import ./ear { features }
import ./playing {
  SilentSpeaker, answer, corners_heard, draw, last_played, line, name_of_step, night_with,
  open_night, open_with_tarn, prompt, ready_to_draw, reversed_break, review_on_page, tarns_corners,
}
import ./samples { arch, classic }
import ./voice { Speaker, Voice }
import ./wording { plural_of }

with test_tabs, Speaker = SilentSpeaker {}

test "a well-copied wolf leaves the crag for the pack, and is still there after a reload" {
  tab = ready_to_draw()
  expect tab.is_disabled("Chorus") and tab.is_visible("Your pack 0 of 8")
  answer(tab, tarns_corners)
  expect tab.count(css(".caller")) == 0 and tab.count(css(".seated")) == 1
  expect tab.attribute(css(".member .line"), "d") == line(tab, "call")
  tab.reload()
  expect tab.texts(css(".member")) == ["Tarn"] and tab.is_visible("Your pack 1 of 8")
  tab.click("Hear Tarn")
  expect last_played() == [Voice { singer: :member(0), pitches: classic().contour() }]
}

test "a badly copied wolf stays on the crag" {
  tab = ready_to_draw()
  answer(tab, reversed_break)
  expect tab.count(css(".caller")) == 1 and tab.is_visible("Your pack 0 of 8")
}

test "in the chorus each wolf comes in with its own call, until it's hushed" {
  night = night_with(3)
  tab = open_night(night)
  tab.click("Chorus")
  expect last_played().map(voice => voice.pitches) == night.pack.map(wolf => wolf.call.contour())
  expect last_played().map(voice => voice.delay) == [0, 20, 40]
  wait(1.3s)
  expect tab.count(css(".seated .howling")) == 2 and tab.count(css(".ribbon.resting")) == 1
  tab.click("Hush")
  expect tab.count(css(".howling")) == 0 and Speaker.hush.calls.size == 1
  expect tab.is_visible("Listen")
  tab.click("Hear {night.pack[2].name}")
  expect last_played() == [Voice { singer: :member(2), pitches: night.pack[2].call.contour() }]
}

test "the first wolf's chorus can be hushed from the review where it joins" {
  call = arch()
  tab = review_on_page(call, [[(2, 700), (27, 1500), (57, 1500), (82, 700)]])
  review = tab.texts(css(".score, .remark"))
  tab.click("Chorus")
  wait(1s)
  expect last_played() == [Voice { singer: :member(0), pitches: call.contour() }]
  expect tab.texts(css("button.chorus")) == ["Hush"] and tab.count(css(".seated .howling")) == 1
  hushes = Speaker.hush.calls.size
  tab.click("Hush")
  expect Speaker.hush.calls.size == hushes + 1 and tab.count(css(".howling")) == 0
  expect tab.texts(css("button.chorus")) == ["Chorus"]
  expect review.size == 6 and tab.texts(css(".score, .remark")) == review
}

// The button says Hush for just as long as the chorus lasts, however that ends.
fn expect_chorus_can_be_hushed(tab: BrowserTab) {
  button = css("button.chorus")
  for is_hushed in [true, false] {
    expect tab.texts(button) == ["Chorus"]
    tab.click(button)
    wait(1s)
    expect tab.texts(button) == ["Hush"] and tab.count(css(".howling")) > 0
    if is_hushed { tab.click(button) } else { wait(12s) }
    expect tab.texts(button) == ["Chorus"] and tab.count(css(".howling")) == 0
    wait(1s)
  }
}

test "a pack of any size can be hushed, in a review, a lesson, a new round or none" {
  set_time_limit(120s)
  size = each(1, 2, 8)
  tab = open_night(night_with(size - 1))
  tab.set_frame_rate(2)
  tab.click("Listen")
  wait(6s)
  answer(tab, corners_heard())
  expect_chorus_can_be_hushed(tab)

  // The wolf that has just joined also sings alone, and that's no chorus.
  tab.click("Chorus")
  tab.click("Hear the wolf")
  expect_chorus_can_be_hushed(tab)
  tab.reload()
  tab.set_frame_rate(2)
  expect_chorus_can_be_hushed(tab)
  tab.click("Practise rises")
  expect_chorus_can_be_hushed(tab)
  if size == 8 { return }
  tab.click("Back to the wolves")
  wait(1s)
  tab.click("Listen")
  expect_chorus_can_be_hushed(tab)
}

test "a whole night can be won by ear, and each review lists the moves that were sounded" {
  set_time_limit(240s)
  tab = open_night(night_with(0))
  tab.set_frame_rate(2)
  for seat in 0..8 {
    tab.click(if seat == 0 { "Listen" } else { "Next wolf" })
    wait(6s)
    (pitches, corners) = (copy last_played()[0].pitches, corners_heard())
    answer(tab, corners)
    heard = corners[1..].map(((tick, pitch)) => "{name_of_step(pitch - pitches[tick - 1])}")
    expect tab.texts(css(".sung strong")) == heard
  }

  tab.click("Gather the pack")
  expect last_played().size == 8 and tab.count(css(".ribbon")) == 8
  expect prompt(tab) == "Eight wolves, eight songs. The valley is yours."
  tab.click("Start a new night")
  tab.click("Let them go")
  expect tab.is_visible("Your pack 0 of 8") and tab.is_visible("Listen")
}

test "starting over asks first" {
  tab = open_night(night_with(2))
  tab.click("Start over")
  tab.click("Keep my pack")
  expect tab.is_visible("Your pack 2 of 8")
}

test "a wolf that two tabs are drawing joins only once" {
  first = ready_to_draw()
  second = open_tab("/")
  second.click("Listen")
  wait(5s)
  draw(second, tarns_corners[1..])
  answer(first, tarns_corners)
  wait(1s)
  expect second.is_visible("The night has moved on in another tab.") and second.is_visible("Listen")
  expect second.texts(css(".member")) == ["Tarn"] and first.texts(css(".member")) == ["Tarn"]
}

test "a tab that missed another's change doesn't claim a wolf that has gone" {
  tab = ready_to_draw()
  tab.store(:local, "night", json.encode(night_with(2)), is_heard: false)
  answer(tab, tarns_corners)
  expect tab.count(css(".toast"), showing: "The night has moved on in another tab.") == 1
  expect tab.is_visible("Listen") and tab.is_visible("Your pack 2 of 8")
}

// Whether the motto, Listen and the hint each show.
fn invitation(tab: BrowserTab) -> List<Bool> {
  [tab.is_visible(css(".motto")), tab.is_visible("Listen"), tab.is_visible("Turn your sound on.")]
}

test "the night ends with the eight songs alone in the sky, until a new one is started" {
  set_time_limit(120s)
  tab = open_night(night_with(7))
  tab.set_frame_rate(2)
  tab.click("Listen")
  wait(6s)
  answer(tab, corners_heard())
  tab.click("Gather the pack")
  wait(12s)
  expect tab.is_visible("Chorus")
  expect tab.count(css(".ribbon")) == 8 and invitation(tab) == [false, false, false]
  tab.reload()
  expect tab.count(css(".ribbon")) == 8 and invitation(tab) == [false, false, false]
  tab.click("Start a new night")
  tab.click("Let them go")
  expect invitation(tab) == [true, true, true]
  wait(1s)
  tab.click("Listen")
  expect last_played()[0].singer == :caller
}

test "with a whole pack, no button calls for a wolf or brings the invitation back" {
  set_time_limit(120s)
  tab = open_night(night_with(8))
  tab.set_frame_rate(1)
  for kind in features {
    tab.click("Practise {plural_of(kind)}")
    expect invitation(tab) == [false, false, false]
    tab.click("Back to the wolves")
    expect invitation(tab) == [false, false, false] and tab.texts(css(".toast")) == []
    wait(1s)
  }

  for label in tab.texts(css("button:not(.practise)")) {
    tab.click(css("button", text: label))
    expect tab.texts(css(".toast")) == []
    tab.press("escape")
    wait(15s)
    expect invitation(tab) == [false, false, false]
  }
}

test "a tab that missed the pack's last wolf shows the ending when it calls for another" {
  tab = open_with_tarn()
  button = each("Listen", "Call another wolf")
  if button == "Listen" {
    tab.store(:local, "night", json.encode(night_with(0)))
  } else {
    tab.click("Listen")
    wait(5s)
    answer(tab, reversed_break)
  }

  tab.store(:local, "night", json.encode(night_with(8)), is_heard: false)
  tab.click(button)
  expect tab.count(css(".toast"), showing: "No wolf answered") == 0
  expect tab.is_visible("Start a new night") and invitation(tab) == [false, false, false]
}
