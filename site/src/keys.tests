import test_tabs { css, role, wait }
import ./call { Call }
import ./playing {
  SilentSpeaker, answer, corners_heard, last_played, line, night_with, open_night, open_with_tarn,
  ready_to_draw, scores,
}
import ./samples { arch, break_down, fall, hold, rise }
import ./voice { Speaker }

with test_tabs, Speaker = SilentSpeaker {}

test "a wolf can be won with the keyboard alone" {
  tab = ready_to_draw()
  for key in "up up up up right right right right shift+down down down down up ctrl+z enter".split(
    ' '
  ) {
    tab.press(key)
  }

  expect corners_heard() == [(0, 1000), (32, 1800), (64, 1800), (65, 1200), (89, 600)]
  expect tab.is_focused("Next wolf")

  // The drawing that was reviewed can't be changed.
  tab.press("ctrl+z")
  tab.press("m")
  expect last_played()[0].pitches.size == 90
  wait(1s)
  tab.press("enter")
  expect tab.is_focused(css("#sky")) and last_played()[0].singer == :caller
}

test "the round in README.md goes as it says" {
  tab = ready_to_draw(call: arch())
  for key in ["up", "right", "down"] {
    for _ in 0..4 { tab.press(key) }
  }

  tab.press("enter")
  expect tab.count(css(".caught")) == 3 and scores(tab) == ["94", "100", "84"]
  expect tab.texts(css(".member")) == ["Tarn"]
}

test "an arrow without Shift draws a slide, which isn't ticked as a break" {
  moves = [rise(12, 16), break_down(5), rise(5, 20), fall(5, 27), hold(24), fall(12, 20)]
  tab = ready_to_draw(call: Call { start: 10, moves })
  keys = "up up down up up up down down down right right right down down down enter"
  for key in keys.split(' ') { tab.press(key) }
  expect tab.texts(css(".caught strong")) == ["Rise", "Rise", "Fall", "Hold", "Fall"]
}

test "keys do nothing that their buttons couldn't" {
  tab = open_with_tarn()
  for key in ["m", "w", "up", "m", "enter"] { tab.press(key) }
  expect Speaker.play.calls.size == 1
    and line(tab, "drawing") == ""
    and tab.is_disabled("Howl back")
}

test "there's no wolf to hear once the pack is whole" {
  tab = open_night(night_with(8))
  tab.press("w")
  expect Speaker.play.calls.is_empty() and tab.count(css(".toast")) == 0
}

test "once the pack is gathered, no key cuts its chorus off" {
  set_time_limit(120s)
  tab = open_night(night_with(7))
  tab.set_frame_rate(2)
  tab.click("Listen")
  wait(6s)
  answer(tab, corners_heard())
  tab.click("Gather the pack")
  (plays, hushes) = (Speaker.play.calls.size, Speaker.hush.calls.size)
  for command in on_the_sky + anywhere + numbers {
    tab.press_in(css("#sky"), command.keys.replace("mod", "ctrl"))
    expect (command.label, Speaker.play.calls.size, Speaker.hush.calls.size)
      == (command.label, plays, hushes)
  }
}

test "the line stops at the right edge of the sky" {
  tab = ready_to_draw()
  for _ in 0..17 { tab.press("right") }
  tab.press("up")
  expect line(tab, "drawing").ends_with("L992.0 280.0L1000.0 280.0")
}

test "the keys are listed" {
  tab = open_with_tarn()
  tab.click("Keys")
  expect tab.has_text(role(:dialog), "Draw a break up")
}
