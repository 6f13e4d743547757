// A break that's drawn in place of a rise or fall is called jumped, which is no tick and no miss.
import json
import test_tabs { css, wait }
import ./call { Call }
import ./night { SavedNight }
import ./playing { SilentSpeaker, corners_heard, draw, open_with_tarn, record, review_on_page }
import ./samples { break_down, rise }
import ./voice { Speaker }

const jumped = "Jumped: you drew a break"

fn two_rises() -> Call {
  Call { start: 10, moves: [rise(9, 48), break_down(4), rise(7, 60)] }
}

test "a break in place of the last rise is jumped, and is a dash in the record"
    with test_tabs, Speaker = SilentSpeaker {} {
  tab = review_on_page(two_rises(), [
    [(2, 1000), (50, 1900)],
    [(51, 1500), (81, 1500)],
    [(82, 2200), (111, 2200)],
  ])
  expect tab.texts(css(".remark"))
    == ["You drew 9 semitones in 1.9 s", "You drew 4 semitones", jumped]
  expect tab.count(css(".caught")) == 2 and tab.count(css(".missed, .leftover")) == 0
  saved = json.decode<SavedNight>(tab.stored(:local, "night") else "")
  expect saved.ear.verdicts(:rise) == [:caught, :jumped]
}

test "a break in place of the first rise is jumped, with no miss and no addition"
    with test_tabs, Speaker = SilentSpeaker {} {
  tab = review_on_page(two_rises(), [
    [(2, 1000), (26, 1000)],
    [(27, 1900), (50, 1900)],
    [(51, 1500), (111, 2200)],
  ])
  expect tab.texts(css(".remark"))
    == [jumped, "You drew 4 semitones", "You drew 7 semitones in 2.4 s"]
  expect tab.texts(css(".leftover")) == []
  tab.reload()
  expect record(tab) == ["Rise: missed 0 of the last 2", "Break down: missed 0 of the last 1"]
}

test "lifting the pen and carrying on along the same slide is still a slide"
    with test_tabs, Speaker = SilentSpeaker {} {
  tab = review_on_page(two_rises(), [
    [(2, 1000), (50, 1900)],
    [(51, 1500), (81, 1850)],
    [(82, 1860), (111, 2200)],
  ])
  expect tab.count(css(".caught")) == 3 and tab.is_visible("Your pack 1 of 8")
}

test "a lesson doesn't count a break in place of its rise or fall"
    with test_tabs, Speaker = SilentSpeaker {} {
  set_time_limit(120s)
  tab = open_with_tarn()
  tab.click("Practise rises")
  for pup in 0..6 {
    if pup > 0 { tab.click("Next pup") }
    wait(3.5s)
    corners = corners_heard().map(((tick, pitch)) => (tick + 5, pitch))
    half_way = (corners[1].0 + corners[2].0) / 2
    draw(tab, corners[..2] + [(half_way, corners[1].1)])
    draw(tab, [(half_way + 1, corners[2].1)] + corners[2..])
    tab.click("Howl back")
    expect tab.texts(css(".remark"))[1] == jumped and tab.count(css(".caught")) == 2
    wait(1s)
  }

  expect tab.texts(css(".result strong")) == ["0 of 6"]
}
