// Steps that the page tests share.

import json
import test_tabs { BrowserTab, css, open_blank_tab, wait }
import ./night { Wolf }
import ./samples { classic }
import ./voice { Speaker, Voice }

pub data SilentSpeaker {}

pub SilentSpeaker is Speaker {
  fn play(self, _voices: [Voice]) {}
  fn hum(self, _pitch: Int) {}
  fn hush(self) {}
}

pub fn last_played() -> List<Voice> {
  (Speaker.play.calls.last() else panic("nothing was played")).args.voices
}

// Opens the page with Tarn waiting to sing the classic call.
pub fn open_with_tarn() -> BrowserTab {
  tarn = json.encode(Wolf { name: "Tarn", call: classic() })
  tab = open_blank_tab()
  tab.store(
    :local,
    "night",
    `{"pack":[],"ear":{"tries":[]},"has_seen_call":false,"caller":` + tarn + "}",
  )
  tab.visit("/")
  tab.set_frame_rate(10)
  tab
}

// Opens the page, and hears Tarn out.
pub fn ready_to_draw() -> BrowserTab {
  tab = open_with_tarn()
  tab.click("Listen")
  wait(5s)
  tab
}

// In the sky's picture, a tick is 8 units wide and a unit is 5 cents tall.
pub fn point(tab: BrowserTab, tick: Int, pitch: Int) {
  tab.point_at(css("#sky"), F64(tick * 8), F64(2400 - pitch) / 5.0)
}

// Draws one stroke through some corners, each of which is a tick and a pitch.
pub fn draw(tab: BrowserTab, corners: [(Int, Int)]) {
  for index, (tick, pitch) in corners {
    point(tab, tick, pitch)
    if index == 0 { tab.pointer_down() }
  }

  tab.pointer_up()
}

// The SVG path of the line that has this class.
pub fn line(tab: BrowserTab, class: Str) -> Text {
  tab.attribute(css("#sky .{class} .line"), "d") else ""
}

pub fn prompt(tab: BrowserTab) -> Text { tab.texts(css(".prompt")).join("") }
