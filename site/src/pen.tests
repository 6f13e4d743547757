import test_tabs { css }
import ./drawings { through }
import ./playing {
  SilentSpeaker, draw, last_played, line, open_with_tarn, point, prompt, ready_to_draw,
}

with test_tabs, Speaker = SilentSpeaker {}

test "a stroke is drawn where the pointer went, and hums as it goes" {
  tab = ready_to_draw()
  expect prompt(tab) == "Now draw Tarn’s call from memory."
  draw(tab, [(10, 400), (12, 900)])
  expect line(tab, "drawing") == "M80.0 400.0L88.0 350.0L96.0 300.0"
  expect Speaker.hum.calls.map(call => call.args.pitch) == [400, 900]
  point(tab, 50, 1000)
  expect Speaker.hum.calls.size == 2
}

test "the hum stops when the pen lifts" {
  tab = ready_to_draw()
  point(tab, 10, 400)
  tab.pointer_down()
  hushes = Speaker.hush.calls.size
  tab.pointer_up()
  expect Speaker.hush.calls.size == hushes + 1
}

test "nothing can be drawn before the call, or while it sounds" {
  tab = open_with_tarn()
  draw(tab, [(10, 400), (12, 900)])
  tab.click("Listen")
  expect prompt(tab) == "Tarn is calling. Just listen…"
  draw(tab, [(10, 400), (12, 900)])
  expect line(tab, "drawing") == "" and Speaker.hum.calls.is_empty()
}

test "a drawing howls back just as it was drawn, once it's long enough" {
  tab = ready_to_draw()
  draw(tab, [(10, 400), (20, 900)])
  expect tab.is_disabled("Hear mine") and prompt(tab) == "Keep going. That’s too short to howl."
  draw(tab, [(25, 1500), (45, 1100)])
  tab.click("Hear mine")
  pitches = through([(10, 400), (20, 900), (24, 900), (25, 1500), (45, 1100)])
  expect last_played() == [Voice { singer: :listener, pitches }]
}

test "Undo takes back a stroke, or a Clear" {
  tab = ready_to_draw()
  draw(tab, [(10, 400), (11, 400)])
  draw(tab, [(12, 900)])
  tab.click("Clear")
  expect line(tab, "drawing") == ""
  tab.click("Undo")
  expect line(tab, "drawing") == "M80.0 400.0L88.0 400.0L96.0 300.0"
  tab.click("Undo")
  expect line(tab, "drawing") == "M80.0 400.0L88.0 400.0"
  tab.click("Undo")
  expect line(tab, "drawing") == "" and tab.is_disabled("Undo")
}

test "a stroke that changes no ink gives Undo nothing more to do" {
  tab = ready_to_draw()
  for _ in 0..2 { draw(tab, [(10, 400), (11, 400)]) }
  tab.click("Undo")
  expect line(tab, "drawing") == ""
}

test "hearing the wolf again keeps the drawing" {
  tab = ready_to_draw()
  draw(tab, [(10, 400), (11, 400)])
  tab.click("Hear the wolf")
  expect Speaker.play.calls.size == 2 and line(tab, "drawing") == "M80.0 400.0L88.0 400.0"
}

test "a second finger doesn't draw, and a touch that's interrupted leaves no ink" {
  tab = ready_to_draw()
  tab.finger_down(css("#sky"), 80.0, 400.0)
  tab.finger_down(css("#sky"), 500.0, 100.0, finger: 2)
  tab.finger_move(css("#sky"), 600.0, 100.0, finger: 2)
  tab.finger_up(finger: 2)
  tab.finger_move(css("#sky"), 96.0, 200.0)
  expect line(tab, "drawing").ends_with("L96.0 200.0")
  tab.cancel_touch()
  expect line(tab, "drawing") == "" and tab.is_disabled("Undo")
}
