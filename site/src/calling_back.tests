// A wolf that was sent away waits, and can be called back.
import json
import test_tabs { BrowserTab, css, open_tab, wait }
import ./call { Call }
import ./night { SavedNight, Wolf }
import ./playing {
  SilentSpeaker, answer_pup, corners_heard, draw, last_played, line, night_with, open_night, prompt,
  record, review_on_page, scores,
}
import ./samples { arch }
import ./voice { Speaker, Voice }

with test_tabs, Speaker = SilentSpeaker {}

const good_line: List<(Int, Int)> = [(2, 700), (27, 1500), (57, 1500), (82, 700)]
const bad_line: List<(Int, Int)> = [(2, 700), (27, 1500), (82, 1500)]
const level_line: List<(Int, Int)> = [(2, 1000), (77, 1000)]

fn saved(tab: BrowserTab) -> SavedNight {
  json.decode<SavedNight>(tab.stored(:local, "night") else panic("no night is saved"))
}

fn caller(tab: BrowserTab) -> Wolf { saved(tab).caller else panic("no wolf is calling") }

// The buttons that lead on from a review.
fn offers(tab: BrowserTab) -> List<Text> { tab.texts(css(".controls button"))[2..] }

// Hears the wolf out, and howls a line back.
fn reply(tab: BrowserTab, corners: [(Int, Int)]) {
  wait(5s)
  draw(tab, corners)
  tab.click("Howl back")
  wait(1s)
}

fn copy_exactly(tab: BrowserTab) { reply(tab, corners_heard()) }

fn miss(tab: BrowserTab) { reply(tab, level_line) }

fn expect_new_round_with(tab: BrowserTab, name: Str, call: Call) {
  expect prompt(tab) == "{name} is calling. Just listen…"
  expect last_played() == [Voice { singer: :caller, pitches: call.contour() }]
  expect line(tab, "drawing") == "" and tab.count(css("#sky .call")) == 0
  expect tab.is_disabled("Undo") and tab.is_focused(css("#sky"))
}

// Misses Tarn's fall and sends it away, so that a second wolf is calling.
fn with_tarn_waiting() -> BrowserTab {
  tab = review_on_page(arch(), [bad_line])
  tab.set_frame_rate(2)
  expect scores(tab) == ["29", "100", "100"] and offers(tab) == ["Call another wolf", "Try again"]
  wait(1s)
  tab.click("Call another wolf")
  expect record(tab) == ["Rise: missed 0 of the last 1", "Fall: missed 1 of the last 1"]
  expect caller(tab).call.moves.count(move => move.kind == :fall) >= 2
  tab
}

test "Tarn is called back from a won review, and takes the second seat as a retry" {
  set_time_limit(120s)
  tab = with_tarn_waiting()
  second = caller(tab)
  copy_exactly(tab)
  expect offers(tab) == ["Call Tarn back", "Next wolf"]
  tab.click("Call Tarn back")
  expect_new_round_with(tab, "Tarn", arch())
  (ear, shown) = (saved(tab).ear, record(tab))
  reply(tab, good_line)
  expect scores(tab) == ["94", "100", "100"] and offers(tab) == ["Next wolf"]
  expect tab.texts(css(".member")) == [second.name, "Tarn"] and saved(tab).ear == ear
  tab.click("Next wolf")
  expect record(tab) == shown
}

test "two missed wolves take turns to wait, and neither changes the record again" {
  set_time_limit(120s)
  tab = with_tarn_waiting()
  second = caller(tab)
  miss(tab)
  expect offers(tab) == ["Call another wolf", "Call Tarn back", "Try again"]
  ear = saved(tab).ear
  tab.click("Call Tarn back")
  reply(tab, bad_line)
  expect saved(tab).ear == ear
  expect offers(tab) == ["Call another wolf", "Call {second.name} back", "Try again"]
  tab.click("Call {second.name} back")
  expect_new_round_with(tab, second.name, second.call)
  copy_exactly(tab)
  expect tab.texts(css(".member")) == [second.name] and saved(tab).ear == ear
  expect offers(tab) == ["Call Tarn back", "Next wolf"]
}

test "sending a second wolf away lets Tarn go" {
  set_time_limit(120s)
  tab = with_tarn_waiting()
  second = caller(tab)
  miss(tab)
  tab.click("Call another wolf")
  miss(tab)
  expect offers(tab) == ["Call another wolf", "Call {second.name} back", "Try again"]
  expect not tab.has_text(css("main"), "Tarn")
}

test "Tarn waits through a reload, and is still a retry after another" {
  set_time_limit(120s)
  tab = with_tarn_waiting()
  second = caller(tab)
  tab.reload()
  tab.click("Listen")
  miss(tab)
  ear = saved(tab).ear
  tab.click("Call Tarn back")
  tab.reload()
  tab.click("Listen")
  expect_new_round_with(tab, "Tarn", arch())
  reply(tab, good_line)
  expect tab.texts(css(".member")) == ["Tarn"] and saved(tab).ear == ear
  expect offers(tab) == ["Call {second.name} back", "Next wolf"]
}

test "a pup's review offers no wolf, and Tarn waits through the lesson" {
  set_time_limit(120s)
  tab = with_tarn_waiting()
  miss(tab)
  review = tab.texts(css("aside, .prompt"))
  first_fall = 1 + (caller(tab).call.moves.find_where(move => move.kind == :fall) else 0)
  tab.click(css("aside li:nth-child({first_fall}) .practise"))
  expect tab.is_visible("Practising falls: pup 1 of 6")
  _ = answer_pup(tab)
  expect offers(tab) == ["Next pup", "Back to the wolves"]
  tab.click("Back to the wolves")
  expect tab.texts(css("aside, .prompt")) == review
  expect offers(tab) == ["Call another wolf", "Call Tarn back", "Try again"]
}

test "no wolf waits in a new night" {
  set_time_limit(120s)
  tab = with_tarn_waiting()
  copy_exactly(tab)
  tab.click("Start over")
  tab.click("Let them go")
  tab.click("Listen")
  miss(tab)
  expect offers(tab) == ["Call another wolf", "Try again"]
}

test "Tarn waits through Try again and Next wolf, even with no room to save" {
  set_time_limit(120s)
  tab = with_tarn_waiting()
  tab.set_storage_full(each(false, true))
  miss(tab)
  tab.click("Try again")
  copy_exactly(tab)
  tab.click("Next wolf")
  copy_exactly(tab)
  tab.click("Call Tarn back")
  expect_new_round_with(tab, "Tarn", arch())
  reply(tab, good_line)
  expect tab.texts(css(".member"))[2..] == ["Tarn"]
}

test "either the wolf that waits or the one after it can make the pack whole, and then none waits" {
  set_time_limit(120s)
  tab = open_night(night_with(7))
  tab.set_frame_rate(2)
  tab.click("Listen")
  first = caller(tab)
  miss(tab)
  tab.click("Call another wolf")
  if each(false, true) {
    miss(tab)
    tab.click("Call {first.name} back")
  }

  last = caller(tab)
  copy_exactly(tab)
  expect offers(tab) == ["Gather the pack"] and saved(tab).sent_away is none
  tab.reload()
  expect tab.texts(css(".member"))[7..] == [last.name]
}

test "on a phone the three ways on can be read whole, and Tab reaches the way back to Tarn" {
  set_time_limit(120s)
  tab = with_tarn_waiting()
  tab.resize(390, 760)
  miss(tab)
  expect offers(tab) == ["Call another wolf", "Call Tarn back", "Try again"]
  expect_room_for_controls(tab, 390)
  expect tab.is_focused("Try again")
  tab.press("shift+tab")
  expect tab.is_focused("Call Tarn back")
  tab.press("enter")
  expect_new_round_with(tab, "Tarn", arch())
}

test "the longest name fits any screen, and on a phone it leaves the main button in its place" {
  set_time_limit(120s)
  tab = open_night(SavedNight {
    ..night_with(0),
    sent_away: Wolf { name: "Juniper", call: arch() },
  })

  tab.set_frame_rate(2)
  tab.resize(390, 760)
  tab.click("Listen")
  howl_back = tab.bounding_box(css(".onward"))
  if each(false, true) { copy_exactly(tab) } else { miss(tab) }
  expect tab.is_visible("Call Juniper back") and tab.bounding_box(css(".onward")).y == howl_back.y
  expect tab.bounding_boxes(css(".scores > div")).all(score => score.y + score.height <= 760.0)
  for width in [320, 390, 700, 900, 1280] {
    tab.resize(width, 760)
    expect_room_for_controls(tab, width)
  }
}

fn expect_room_for_controls(tab: BrowserTab, width: Int) {
  expect not tab.overflows_horizontally(css("html, .controls, .controls > *"))
  boxes = tab.bounding_boxes(css(".controls > *"))
  for index, box in boxes {
    expect 0.0 <= box.x and box.x + box.width <= F64(width)
    expect not boxes[..index].any(other => other.overlaps(box))
  }
}

const moved_on = "The night has moved on in another tab."

test "when two tabs offer Tarn and one calls it back, the other is told, and no wolf is lost" {
  set_time_limit(120s)
  first = with_tarn_waiting()
  missed = caller(first)
  second = open_tab("/")
  second.set_frame_rate(2)
  second.click("Listen")
  miss(first)
  miss(second)
  expect first.is_visible("Call Tarn back")
  second.click("Call Tarn back")
  wait(1s)
  expect first.count(css(".toast"), showing: moved_on) == 1
  first.click("Listen")
  expect_new_round_with(first, "Tarn", arch())
  reply(first, good_line)
  expect offers(first) == ["Call {missed.name} back", "Next wolf"]
  expect second.texts(css(".member")) == ["Tarn"]
}

// Saves a night that this tab doesn't hear of, as if it were frozen.
fn change_unheard(tab: BrowserTab, night: SavedNight) {
  tab.store(:local, "night", json.encode(night), is_heard: false)
}

test "a review that's out of date sends no wolf away, and calls none back" {
  set_time_limit(120s)
  tab = with_tarn_waiting()
  button = each("Next wolf", "Call another wolf", "Call Tarn back")
  if button == "Next wolf" { copy_exactly(tab) } else { miss(tab) }

  // Another tab calls a third wolf, and misses it.
  var night = saved(tab)
  night.change(it => it.summon(1))
  night.has_seen_call = true
  change_unheard(tab, night)
  tab.click(button)
  expect saved(tab) == night
  expect tab.count(css(".toast"), showing: moved_on) == 1 and tab.is_visible("Listen")
}

test "a button that's out of date doesn't call back a wolf with another name" {
  set_time_limit(120s)
  tab = with_tarn_waiting()
  miss(tab)

  // Another tab sends this wolf away, misses a third, and calls this one back.
  var night = saved(tab)
  night.change(it => it.summon(1))
  third = copy night.caller else panic("no wolf came")
  night.has_seen_call = true
  night.change(it => it.call_back())
  change_unheard(tab, night)
  tab.click("Call Tarn back")
  expect saved(tab) == night
  expect offers(tab) == ["Call another wolf", "Call {third.name} back", "Try again"]
}

test "Listen doesn't send away a wolf that another tab has missed, in place of Tarn" {
  tarn = Wolf { name: "Tarn", call: arch() }
  var night = SavedNight { ..night_with(0), sent_away: tarn }
  tab = open_night(night)
  night.change(it => it.summon(1))
  night.has_seen_call = true
  change_unheard(tab, night)
  tab.click("Listen")
  expect saved(tab) == night and saved(tab).sent_away == tarn
  expect_new_round_with(tab, caller(tab).name, caller(tab).call)
}
