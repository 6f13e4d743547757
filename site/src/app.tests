import test_tabs { css, open_tab, wait }
import ./playing { SilentSpeaker, last_played, open_with_tarn }
import ./samples { classic }
import ./voice { Voice }

with test_tabs, Speaker = SilentSpeaker {}

test "the wolf howls its call, for as long as that lasts" {
  tab = open_with_tarn()
  expect Speaker.play.calls.is_empty()
  tab.click("Listen")
  expect last_played() == [Voice { singer: :caller, pitches: classic().contour() }]
  wait(3.8s)
  expect tab.count(css(".caller .howling")) == 1
  wait(0.5s)
  expect tab.count(css(".caller .howling")) == 0
}

test "the same wolf is waiting after a reload" {
  tab = open_tab("/")
  tab.click("Listen")
  first = last_played()
  tab.reload()
  tab.click("Listen")
  expect Speaker.play.calls.size == 2 and last_played() == first
}
