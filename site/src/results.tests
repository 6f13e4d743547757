import json
import test_tabs { BrowserTab, css, open_blank_tab, wait }
import ./ear { features }
import ./night { Night }
import ./playing {
  SilentSpeaker, answer_pups, finish_lesson, night_with, open_night, record, results_beside,
}
import ./samples { ear_missing }
import ./voice { Speaker }

with test_tabs, Speaker = SilentSpeaker {}

test "the guide shows a move's last three results, oldest first" {
  set_time_limit(240s)
  tab = open_night(night_with(0))
  tab.set_frame_rate(4)
  finish_lesson(tab, "rises", "//___/")
  expect results_beside(tab, "Rise") == ["3 of 6, smallest 7"]
  expect results_beside(tab, "Fall") == [] and record(tab) == []
  for _ in 0..2 { finish_lesson(tab, "rises", "______") }
  expect results_beside(tab, "Rise") == ["3 of 6, smallest 7", "0 of 6", "0 of 6"]
  finish_lesson(tab, "rises", "______")
  expect results_beside(tab, "Rise") == ["0 of 6", "0 of 6", "0 of 6"]
}

test "a lesson that's left at its sixth pup has no result, but one at its sixth review has" {
  set_time_limit(120s)
  tab = open_night(night_with(0))
  tab.click("Practise falls")
  _ = answer_pups(tab, "/////")
  wait(1s)
  tab.click("Next pup")
  tab.click("Back to the wolves")
  expect results_beside(tab, "Fall") == []
  tab.click("Practise falls")
  _ = answer_pups(tab, "/_____")
  tab.reload()
  expect results_beside(tab, "Fall") == ["1 of 6, smallest 9"]
}

const whole_pack: Str = embed "old_saves/whole_pack.json"

test "an old save's ending has lessons, and a result outlasts a reload and a new night" {
  set_time_limit(240s)
  tab = open_blank_tab()
  tab.store(:local, "night", whole_pack)
  tab.visit("/")
  tab.set_frame_rate(4)
  (names, tries) = (tab.texts(css(".songs .name")), record(tab))
  expect names.size == 8 and tries.size == 4
  finish_lesson(tab, "downward breaks", "//////")
  tab.click("Practise downward breaks")
  _ = answer_pups(tab, "//")
  wait(1s)
  tab.click("Next pup")
  tab.reload()
  expect tab.texts(css(".songs .name")) == names and record(tab) == tries
  expect tab.stored(:local, "night") == whole_pack and not tab.is_visible("Back to the wolves")
  expect results_beside(tab, "Break down") == ["6 of 6, smallest 3"]
  tab.click("Start a new night")
  tab.click("Let them go")
  expect tab.is_visible("Your pack 0 of 8")
  expect results_beside(tab, "Break down") == ["6 of 6, smallest 3"]
}

test "results that can't be read cost no wolf" {
  tab = open_blank_tab()
  tab.store(:local, "night", whole_pack)
  tab.store(:local, "results", `{"latest": 7`)
  tab.visit("/")
  expect tab.is_visible("Your pack 8 of 8") and results_beside(tab, "Rise") == []
}

fn open_with_full_guide() -> BrowserTab {
  var results = Results()
  for kind in features {
    for ticked in 4..=6 {
      results.add(kind, Result { ticked, smallest: 15 - 2 * ticked })
    }
  }

  tab = open_night(Night(ear_missing([0, 1, 2, 3])).saved())
  tab.store(:local, "results", json.encode(results))
  tab
}

test "the guide has room for a full record and every result" {
  tab = open_with_full_guide()
  tab.resize(each(320, 1280), 800)
  parts = tab.bounding_boxes(css(".example, .tries, .practise, .results span"))
  expect parts.size == 25 and not tab.overflows_horizontally(css("html, aside, aside li, .example"))
  for index, part in parts { expect not parts[..index].any(other => other.overlaps(part)) }
}
