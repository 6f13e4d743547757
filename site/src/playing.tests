// Steps that the page tests share.

import json
import test_tabs { BrowserTab, css, open_blank_tab, wait }
import ./call { Call }
import ./drawings { with_move_scaled }
import ./ear { Ear }
import ./night { Night, SavedNight, Wolf }
import ./reviewer { review_line }
import ./samples { classic }
import ./voice { Speaker, Voice }

pub data SilentSpeaker {}

pub SilentSpeaker is Speaker {
  fn play(self, _voices: [Voice]) {}
  fn hum(self, _pitch: Int) {}
  fn hush(self) {}
}

pub fn last_played() -> List<Voice> {
  (Speaker.play.calls.last() else panic("nothing was played")).args.voices
}

pub fn open_night(night: SavedNight) -> BrowserTab {
  tab = open_blank_tab()
  tab.store(:local, "night", json.encode(night))
  tab.visit("/")
  tab.set_frame_rate(10)
  tab
}

// Opens the page with Tarn waiting to sing, and with Moss in the pack if there's a `known` call.
pub fn open_with_tarn(call: Call = classic(), known: Call? = none) -> BrowserTab {
  tarn = Wolf { name: "Tarn", call }
  pack: List<Wolf> = if known is some(song) { [Wolf { name: "Moss", call: song }] } else { [] }
  open_night(SavedNight { pack, caller: tarn, ear: Ear(), has_seen_call: false })
}

// A night in which some wolves have joined, and none is calling.
pub fn night_with(pack_size: Int) -> SavedNight {
  var night = Night(Ear())
  for seed in 0..pack_size {
    night.summon(seed)
    wolf = copy night.caller else panic("no wolf came")
    night.answer(wolf, review_line(wolf.call, wolf.call.contour()))
  }

  night.saved()
}

// Opens the page, and hears Tarn out.
pub fn ready_to_draw(call: Call = classic(), known: Call? = none) -> BrowserTab {
  tab = open_with_tarn(call: call, known: known)
  tab.click("Listen")
  wait(5s)
  tab
}

// In the sky's picture, a tick is 8 units wide and a unit is 5 cents tall.
pub fn point(tab: BrowserTab, tick: Int, pitch: Int) {
  tab.point_at(css("#sky"), F64(tick * 8), F64(2400 - pitch) / 5.0)
}

// Draws one stroke through some corners, each of which is a tick and a pitch.
pub fn draw(tab: BrowserTab, corners: [(Int, Int)]) {
  for index, (tick, pitch) in corners {
    point(tab, tick, pitch)
    if index == 0 { tab.pointer_down() }
  }

  tab.pointer_up()
}

// The SVG path of the line that has this class.
pub fn line(tab: BrowserTab, class: Str) -> Text {
  tab.attribute(css("#sky .{class} .line"), "d") else ""
}

pub fn prompt(tab: BrowserTab) -> Text { tab.texts(css(".prompt")).join("") }

pub const tarns_corners: List<(Int, Int)> = [
  (0, 700), (30, 1700), (59, 1700), (60, 1200), (100, 500),
]

// Tarn's call with its break going up.
pub const reversed_break: List<(Int, Int)> = [
  (0, 700), (30, 1700), (59, 1700), (60, 2200), (100, 1500),
]

// Tarn's call, drawn three semitones low and with a slide for its break.
pub const smoothed_break: List<(Int, Int)> = [
  (2, 400), (32, 1400), (61, 1400), (73, 900), (113, 200),
]

// The climbing call, with its break left out.
pub const forgotten_break: List<(Int, Int)> = [(2, 300), (33, 1000), (81, 1000), (112, 1700)]

// The shallow call, five times as deep.
pub const too_deep: List<(Int, Int)> = [(2, 2200), (37, 200), (72, 200), (107, 2200)]

// Draws a line five ticks in from the edge of the sky, and howls it back.
pub fn answer(tab: BrowserTab, corners: [(Int, Int)], raised_by: Int = 0) {
  draw(tab, corners.map(((tick, pitch)) => (tick + 5, pitch + raised_by)))
  tab.click("Howl back")
}

// Draws some strokes for this call, and howls them back.
pub fn review_on_page(call: Call, strokes: [List<(Int, Int)>], known: Call? = none) -> BrowserTab {
  tab = ready_to_draw(call: call, known: known)
  tab.set_reduced_motion(true)
  for corners in strokes { draw(tab, corners) }
  tab.click("Howl back")
  tab
}

pub fn scores(tab: BrowserTab) -> List<Text> { tab.texts(css(".score")) }

// The corners of the call that was last played, found from its sound alone.
pub fn corners_heard() -> List<(Int, Int)> {
  pitches = copy last_played()[0].pitches
  var corners: List<(Int, Int)> = [(0, pitches[0])]
  for tick in 1..pitches.size {
    heard = name_of_step(pitches[tick] - pitches[tick - 1])
    if pitches.get(tick + 1) is some(next) and name_of_step(next - pitches[tick]) == heard {
      continue
    }

    corners.push((tick, pitches[tick]))
  }

  corners
}

pub table name_of_step(cents: Int) -> Str {
  0          => "Hold"
  1..=299    => "Rise"
  -299..=-1  => "Fall"
  300..=2400 => "Break up"
  else       => "Break down"
}

// Hears a pup out, and copies it exactly or else with its middle move level. Gives the cents in
// that move as it was sung.
pub fn answer_pup(tab: BrowserTab, is_level: Bool = false) -> Int {
  wait(3.5s)
  corners = corners_heard()
  answer(tab, with_move_scaled(corners, 1, if is_level { 0 } else { 100 }))
  corners[2].1 - corners[1].1
}

// Answers some pups in turn, with a level middle move for each "_" and an exact copy for each "/".
pub fn answer_pups(tab: BrowserTab, answers: Str) -> List<Int> {
  var sung = List<Int>()
  for index, letter in answers.bytes {
    if index > 0 {
      wait(1s)
      tab.click("Next pup")
    }

    sung.push(answer_pup(tab, is_level: letter == '_'))
  }

  sung
}

// What the guide says of each move that has been tried.
pub fn record(tab: BrowserTab) -> List<Text> {
  List
    .filled_by(4, row => css("aside li:nth-child({row + 1}) .tries"))
    .filter(tries => tab.count(tries) > 0)
    .map(tries => tab.name_of(tries))
}

pub fn finish_lesson(tab: BrowserTab, moves: Str, answers: Str) {
  tab.click("Practise {moves}")
  _ = answer_pups(tab, answers)
  wait(1s)
  tab.click("Back to the wolves")
}

pub fn results_beside(tab: BrowserTab, move: Str) -> List<Text> {
  expect tab.is_visible("What to listen for")
  tab.texts(css(`.results[aria-label^="` + move + `:"] span`))
}
