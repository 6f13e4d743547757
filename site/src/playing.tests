// Steps that the page tests share.

import json
import test_tabs { BrowserTab, open_blank_tab }
import ./night { Wolf }
import ./samples { classic }
import ./voice { Speaker, Voice }

pub data SilentSpeaker {}

pub SilentSpeaker is Speaker {
  fn play(self, _voices: [Voice]) {}
  fn hum(self, _pitch: Int) {}
  fn hush(self) {}
}

pub fn last_played() -> List<Voice> {
  (Speaker.play.calls.last() else panic("nothing was played")).args.voices
}

// Opens the page with Tarn waiting to sing the classic call.
pub fn open_with_tarn() -> BrowserTab {
  tarn = json.encode(Wolf { name: "Tarn", call: classic() })
  tab = open_blank_tab()
  tab.store(
    :local,
    "night",
    `{"pack":[],"ear":{"tries":[]},"has_seen_call":false,"caller":` + tarn + "}",
  )
  tab.visit("/")
  tab.set_frame_rate(10)
  tab
}
