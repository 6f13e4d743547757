import test_tabs { css, open_blank_tab, open_tab, wait }
import ./playing { SilentSpeaker, answer, corners_heard, last_played, open_with_tarn }
import ./samples { classic }
import ./voice { Voice }

with test_tabs, Speaker = SilentSpeaker {}

test "the wolf howls its call, for as long as that lasts" {
  tab = open_with_tarn()
  expect Speaker.play.calls.is_empty()
  tab.click("Listen")
  expect last_played() == [Voice { singer: :caller, pitches: classic().contour() }]
  wait(3.8s)
  expect tab.count(css(".caller .howling")) == 1

  // The sky is 200 units a second, and the picture may be up to two frames behind.
  expect 720.0 <= (tab.attribute(css(".elapsed"), "width")?.to_float() else 0.0) <= 760.0
  wait(0.5s)
  expect tab.count(css(".caller .howling")) == 0
}

test "the same wolf is waiting after a reload" {
  tab = open_tab("/")
  tab.click("Listen")
  first = last_played()
  tab.reload()
  tab.click("Listen")
  expect Speaker.play.calls.size == 2 and last_played() == first
}

test "the game can be played when its save is damaged, or there's no room to save" {
  tab = open_blank_tab()
  tab.store(:local, "night", `{"pack": 7`)
  tab.visit("/")
  tab.set_frame_rate(2)
  tab.set_storage_full(each(false, true))
  tab.click("Listen")
  wait(6s)
  answer(tab, corners_heard())
  expect tab.is_visible("Your pack 1 of 8")
}
