// Earlier releases wrote these saves, and people still have others like them. Don't replace them to
// get a test to pass.
import json
import test_tabs { BrowserTab, css, open_blank_tab, wait }
import ./likeness { loading_shape }
import ./night { SavedNight }
import ./playing { SilentSpeaker, answer, corners_heard, record, results_beside }
import ./reviewer { review_line }
import ./voice { Speaker }

// These two are from the first release. Loading scores each pair of wolves again, so they were
// picked for having pairs right at the limit.
const whole_pack: Str = embed "old_saves/whole_pack.json"
const last_caller: Str = embed "old_saves/last_caller.json"

test "an old save loads with nothing lost, and no wolf waiting" {
  saved = json.decode<SavedNight>(each(whole_pack, last_caller))
  expect saved.restored().saved() == saved and saved.sent_away is none
}

// What each wolf's call was given for a perfect drawing of each call, with the caller last.
const whole_packs_scores = [
  [100, 26, 14, 0, 0, 0, 4, 0],
  [26, 100, 0, 0, 0, 11, 7, 1],
  [0, 0, 100, 50, 8, 9, 20, 28],
  [0, 10, 40, 100, 9, 18, 8, 19],
  [22, 11, 4, 10, 100, 22, 17, 21],
  [16, 49, 0, 15, 16, 100, 23, 27],
  [0, 36, 18, 23, 4, 27, 100, 31],
  [0, 33, 16, 24, 0, 28, 49, 100],
]

const last_callers_scores = [
  [100, 14, 50, 45, 50, 49, 43, 0],
  [14, 100, 5, 10, 0, 6, 6, 3],
  [3, 12, 100, 42, 45, 0, 36, 16],
  [0, 22, 43, 100, 46, 0, 5, 40],
  [16, 10, 33, 12, 100, 36, 34, 42],
  [43, 16, 10, 5, 9, 100, 20, 8],
  [33, 8, 1, 3, 18, 25, 100, 0],
  [6, 10, 50, 0, 46, 35, 6, 100],
]

// A change that lifts any of these would lift a pair in somebody else's save past the limit.
test "loading finds no two saved wolves more alike than it did" {
  (text, scores) = each((whole_pack, whole_packs_scores), (last_caller, last_callers_scores))
  saved = json.decode<SavedNight>(text)
  var calls = saved.pack.map(wolf => wolf.call)
  if saved.caller is some(caller) { calls.push(caller.call) }
  expect calls.size == 8
  for row, call in calls {
    for column, other in calls {
      expect loading_shape(call, other.contour()) <= scores[row][column]
    }
  }
}

fn open_save(text: Str) -> BrowserTab {
  tab = open_blank_tab()
  tab.store(:local, "night", text)
  tab.visit("/")
  tab.set_frame_rate(2)
  tab
}

test "the page shows an old save's whole pack" with test_tabs, Speaker = SilentSpeaker {} {
  tab = open_save(whole_pack)
  expect tab.texts(css(".member"))
    == ["Willow", "Flint", "Umber", "Alder", "Sorrel", "Ember", "Yarrow", "Rowan"]
  expect tab.is_visible("Start a new night") and tab.texts(css("li.weak .example")) == ["Rise"]
}

test "an old save's caller can be won, and saving again loses nobody"
    with test_tabs, Speaker = SilentSpeaker {} {
  set_time_limit(120s)
  tab = open_save(last_caller)
  tab.click("Listen")
  wait(6s)
  answer(tab, corners_heard())
  tab.reload()
  expect tab.texts(css(".member"))
    == ["Hazel", "Juniper", "Flint", "Moss", "Onyx", "Rowan", "Alder", "Larch"]
}

// This one is from the last release that fitted every line to the call.
const one_waiting: Str = embed "old_saves/one_waiting.json"

test "a later save loads with its pack, caller, waiting wolf, record and results"
    with test_tabs, Speaker = SilentSpeaker {} {
  saved = json.decode<SavedNight>(one_waiting)
  expect saved.restored().saved() == saved
  expect (saved.caller?.name, saved.sent_away?.name) == ("Nettle", "Cinder")
  tab = open_save(one_waiting)
  tab.store(:local, "results", `{"latest":[["rise",[{"ticked":5,"smallest":3}]]]}`)
  tab.reload()
  expect tab.texts(css(".member"))
    == ["Gale", "Birch", "Yarrow", "Sorrel", "Hazel", "Alder", "Dusk"]
  expect record(tab)[0] == "Rise: missed 2 of the last 6"
  expect results_beside(tab, "Rise") == ["5 of 6, smallest 3"]
}

test "no saved wolf's call passes for another's, even with no pack to check it against" {
  set_time_limit(120s)
  saved = json.decode<SavedNight>(each(whole_pack, last_caller, one_waiting))
  calls =
    saved.pack.map(wolf => wolf.call) + [saved.caller, saved.sent_away].filter_map(it => it?.call)
  for call in calls {
    for other in calls {
      expect review_line(call, other.contour()).is_good_copy() == (other == call)
    }
  }
}
