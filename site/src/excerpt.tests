import test_tabs { BrowserTab, css, wait }
import ./call { Call }
import ./drawings { through }
import ./playing {
  SilentSpeaker, forgotten_break, last_played, ready_to_draw, review_on_page, smoothed_break,
}
import ./samples { classic, climbing, fall, rise }
import ./voice { Speaker }

with test_tabs, Speaker = SilentSpeaker {}

test "pressing a move plays that stretch of the call, and then of the line from the same pitch" {
  tab = review_on_page(classic(), [smoothed_break])
  tab.click(css(".move", showing: "Break down"))
  [wolf, mine] = last_played() else panic("two should sing")

  // That's from 1.96 s to 2.8 s. The wolf has joined, so it sings from its seat.
  expect wolf.pitches == classic().contour()[49..=70] and wolf.pitches[0] == 1700
  expect (wolf.singer, wolf.delay, mine.singer, mine.delay) == (:member(0), 0, :listener, 31)
  expect mine.pitches == through([(0, 1700), (10, 1700), (22, 1200), (62, 500)])[..=32]
  expect tab.is_visible("Chorus")
}

test "Slow makes both last twice as long, at the same pitches, but leaves whole calls alone" {
  tab = review_on_page(classic(), [smoothed_break])
  tab.press("3")
  at_speed = last_played()
  tab.click("Slow")
  tab.press("3")
  expect last_played().map(voice => voice.pitches) == at_speed.map(voice => voice.pitches)
  expect last_played().map(voice => (voice.delay, voice.last_tick())) == [(0, 42), (52, 116)]
  tab.click("Hear the wolf")
  expect last_played()[0].last_tick() == 100
}

test "a number key plays its move, and one with no move does nothing" {
  tab = review_on_page(classic(), [smoothed_break])
  tab.press("1")
  expect last_played()[0].pitches == classic().contour()[..=40]
  tab.press("4")
  expect last_played()[0].pitches == classic().contour()[50..]
  (plays, hushes) = (Speaker.play.calls.size, Speaker.hush.calls.size)
  tab.press("5")
  expect (Speaker.play.calls.size, Speaker.hush.calls.size) == (plays, hushes)
}

test "no move can be heard before the review" {
  tab = ready_to_draw()
  tab.press("1")
  expect Speaker.play.calls.size == 1
}

test "for a move that's left out, the line is heard around where it's missing" {
  tab = review_on_page(climbing(), [forgotten_break])
  saved = tab.stored(:local, "night")
  tab.click(css(".move", showing: "Break up"))
  [wolf, mine] = last_played() else panic("two should sing")
  expect wolf.singer == :caller
  expect wolf.pitches == List.filled(11, 1000) + List.filled(11, 1500)
  expect mine.pitches == List.filled(21, 1000)
  wait(3s)
  expect tab.stored(:local, "night") == saved
}

// Each line that's lit, with the ticks of the sky that its light is between.
fn lit(tab: BrowserTab) -> List<Text> {
  var found = List<Text>()
  for class in ["call", "drawing"] {
    beam = css(".{class} .beam")
    if tab.count(beam) == 0 { continue }
    left = tab.attribute(beam, "x")?.to_float() else panic("a beam has a side")
    width = tab.attribute(beam, "width")?.to_float() else panic("a beam has a width")
    found.push("{class} {(left / 8.0).to_fixed(0)} to {((left + width) / 8.0).to_fixed(0)}")
  }

  found
}

test "the sky lights the wolf's stretch, nothing in the rest, and then the line's" {
  tab = review_on_page(classic(), [smoothed_break])
  expect lit(tab) == []
  tab.click("Slow")
  tab.press("3")
  wait(0.6s)
  expect lit(tab) == ["call 49 to 70"]

  // At half speed, the spark has yet to reach the break.
  expect (tab.attribute(css(".call .spark"), "d") else "").ends_with(" 140.0")
  wait(1.3s)
  expect lit(tab) == [] and tab.count(css("#sky .spark")) == 0
  wait(0.6s)
  expect lit(tab) == ["drawing 49 to 70"]
  tab.click("Aligned")
  expect lit(tab) == ["drawing 51 to 83"]
  wait(2.5s)
  expect lit(tab) == []
}

test "the light reaches across a move that's left out" {
  call = Call { start: 5, moves: [rise(9, 30), fall(6, 30), rise(9, 40)] }
  tab = review_on_page(call, [[(2, 500), (32, 1400), (62, 800)]])
  tab.press("3")
  wait(2.7s)
  expect lit(tab) == ["drawing 50 to 100"]
}

test "a new sound stops a move, and its light" {
  tab = review_on_page(climbing(), [forgotten_break])
  tab.press("3")
  wait(0.3s)
  expect lit(tab) == ["call 38 to 59"]
  tab.click(each("Hear the wolf", "Hear mine", "Try again"))
  expect last_played().size == 1
  for _ in 0..4 {
    expect lit(tab) == []
    wait(0.5s)
  }
}

test "every move of the longest call can be heard, beside a scribble across the whole sky" {
  set_time_limit(120s)
  moves = List.filled_by(8, index => if index % 2 == 0 { rise(12, 15) } else { fall(12, 16) })
  call = Call { start: 5, moves }
  scribble = List.filled_by(26, index => (5 * index, 2300 - index * index % 7 * 900))
  tab = review_on_page(call, [scribble])
  for index, start in [0, 5, 21, 36, 52, 67, 83, 98] {
    tab.press("{index + 1}")
    [wolf, mine] = last_played() else panic("two should sing")
    expect wolf.pitches[0] == call.contour()[start] and mine.pitches[0] == wolf.pitches[0]
    wait(40ms * (mine.delay + 4))
    expect lit(tab).size == 1 and lit(tab)[0].starts_with("drawing")
  }
}
