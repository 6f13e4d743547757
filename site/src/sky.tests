import test_tabs { BoundingBox, BrowserTab, css, role, wait }
import ./call { Call }
import ./playing {
  SilentSpeaker, draw, line, night_with, open_night, ready_to_draw, review_on_page, scores,
}
import ./samples { break_up, fall, rise }
import ./voice { Speaker }

with test_tabs, Speaker = SilentSpeaker {}

// Where a tick and a pitch are in the window, whatever is there.
fn place_of(tab: BrowserTab, tick: Int, pitch: Int) -> (F64, F64) {
  sky = tab.bounding_box(css("#sky"))
  (sky.x + sky.width * F64(tick) / 125.0, sky.y + sky.height * F64(2400 - pitch) / 2400.0)
}

fn drag(tab: BrowserTab, from: (F64, F64), to: (F64, F64)) {
  tab.point_at(css("main"), from.0, from.1)
  tab.pointer_down()
  tab.point_at(css("main"), to.0, to.1)
  tab.pointer_up()
}

test "a break that lands above the sky gets the same review as one that lands in it" {
  tab = ready_to_draw(call: Call { start: 5, moves: [rise(7, 40), break_up(7), fall(9, 60)] })
  raised_by = each(0, 600)
  draw(tab, [(2, 500 + raised_by), (42, 1200 + raised_by)])
  drag(tab, place_of(tab, 43, 1900 + raised_by), place_of(tab, 103, 1000 + raised_by))
  tab.click("Howl back")
  expect scores(tab) == ["97", "100", "100"] and tab.is_visible("Your pack 1 of 8")
  expect tab.texts(css(".caught .remark"))
    == ["You drew 7 semitones in 1.6 s", "You drew 7 semitones", "You drew 9 semitones in 2.4 s"]
}

fn swipe(tab: BrowserTab, from: (F64, F64), to: (F64, F64)) {
  tab.finger_down(css("main"), from.0, from.1)
  tab.finger_move(css("main"), to.0, to.1)
  tab.finger_up()
}

fn middle_of(box: BoundingBox) -> (F64, F64) { (box.x + box.width / 2.0, box.y + box.height / 2.0) }

test "a stroke can begin anywhere straight above the sky, except on a button" {
  set_time_limit(240s)
  tab = ready_to_draw()
  tab.resize(each(320, 1280), 800)
  is_touch = each(false, true)
  sky = tab.bounding_box(css("#sky"))
  buttons = tab.bounding_boxes(css(".scene header button"))
  var starts = tab.bounding_boxes(css("h1, .prompt, .chorus")).map(middle_of)

  // The browser moves a finger that only just misses, so the misses are by a finger's width.
  for x in [sky.x - 12.0, sky.x + 1.0, sky.x + sky.width - 1.0, sky.x + sky.width + 12.0] {
    for y in [0.0, sky.y / 2.0, sky.y - 1.0] { starts.push((x, y)) }
  }

  for (x, y) in starts {
    hums = Speaker.hum.calls.size
    end = place_of(tab, 80, 1200)
    if is_touch { swipe(tab, (x, y), end) } else { drag(tab, (x, y), end) }
    should_draw = sky.x <= x <= sky.x + sky.width
      and not buttons.any(button => button.overlaps(BoundingBox { x, y, width: 1.0, height: 1.0 }))
    expect (x, y, line(tab, "drawing") != "") == (x, y, should_draw)
    if should_draw {
      expect Speaker.hum.calls[hums].args.pitch > 2400
      tab.click("Undo")
      expect line(tab, "drawing") == ""
    }
  }
}

test "a drag over the title leaves no ink while the wolf calls, but does before and afterward" {
  tab = ready_to_draw()
  title = tab.bounding_box(css("h1"))
  (from, to) = (middle_of(title), middle_of(tab.bounding_box(css(".prompt"))))
  drag(tab, from, to)
  expect line(tab, "drawing") != ""
  tab.click("Undo")

  tab.click("Hear the wolf")
  drag(tab, place_of(tab, 43, 2500), place_of(tab, 103, 1600))
  tab.click("Hear the wolf")
  drag(tab, (title.x + 1.0, from.1), to)
  expect line(tab, "drawing") == ""

  // The words that are now selected mustn't be dragged in place of the pen.
  wait(5s)
  drag(tab, from, to)
  expect line(tab, "drawing") != ""
}

test "the buttons above the sky can be pressed while it's open" {
  tab = open_night(night_with(1))
  tab.resize(800, 800)
  tab.click("Listen")
  wait(6s)
  tab.tap("Chorus")
  tab.click("Hush")
  tab.click("Keys")
  expect tab.is_visible(role(:dialog)) and Speaker.hum.calls.is_empty()
}

test "a line that runs off the right of the sky is judged as it's cut" {
  call = Call { start: 3, moves: [rise(7, 40), fall(5, 40), rise(12, 33)] }
  tab = review_on_page(call, [[(37, 300), (77, 1000), (117, 500), (150, 1700)]])
  expect tab.texts(css(".remark"))[2] == "You drew 3 semitones in 0.3 s"
  expect tab.count(css(".caught")) == 3 and scores(tab) == ["58", "50", "53"]
}
