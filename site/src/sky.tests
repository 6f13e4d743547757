import test_tabs { BrowserTab, css }
import ./call { Call }
import ./playing { SilentSpeaker, draw, ready_to_draw, scores }
import ./samples { break_up, fall, rise }
import ./voice { Speaker }

with test_tabs, Speaker = SilentSpeaker {}

// Where a tick and a pitch are in the window, whatever is there.
fn place_of(tab: BrowserTab, tick: Int, pitch: Int) -> (F64, F64) {
  sky = tab.bounding_box(css("#sky"))
  (sky.x + sky.width * F64(tick) / 125.0, sky.y + sky.height * F64(2400 - pitch) / 2400.0)
}

fn drag(tab: BrowserTab, from: (F64, F64), to: (F64, F64)) {
  tab.point_at(css("main"), from.0, from.1)
  tab.pointer_down()
  tab.point_at(css("main"), to.0, to.1)
  tab.pointer_up()
}

test "a break that lands above the sky gets the same review as one that lands in it" {
  tab = ready_to_draw(call: Call { start: 5, moves: [rise(7, 40), break_up(7), fall(9, 60)] })
  raised_by = each(0, 600)
  draw(tab, [(2, 500 + raised_by), (42, 1200 + raised_by)])
  drag(tab, place_of(tab, 43, 1900 + raised_by), place_of(tab, 103, 1000 + raised_by))
  tab.click("Howl back")
  expect scores(tab) == ["97", "100", "100"] and tab.is_visible("Your pack 1 of 8")
  expect tab.texts(css(".caught .remark"))
    == ["You drew 7 semitones in 1.6 s", "You drew 7 semitones", "You drew 9 semitones in 2.4 s"]
}
