// A break that's drawn in place of a rise or fall is called jumped, which is no tick and no miss.
import json
import random
import test_tabs { css, wait }
import ./call { Call }
import ./drawings { attempt_at, corners_of_call, through, traced }
import ./night { SavedNight }
import ./playing {
  SilentSpeaker, corners_heard, draw, open_with_tarn, record, review_on_page, scores,
}
import ./reviewer { review_line }
import ./samples {
  any_call, arch, ear_missing, fall, hold, pack_of_calls, rise, slides_of, two_rises, wolf_or_pup,
}
import ./voice { Speaker }

const jumped = "Jumped: you drew a break"

test "a break in place of the last rise is jumped, and is a dash in the record"
    with test_tabs, Speaker = SilentSpeaker {} {
  tab = review_on_page(two_rises(), [
    [(2, 1000), (50, 1900)],
    [(51, 1500), (81, 1500)],
    [(82, 2200), (111, 2200)],
  ])
  expect tab.texts(css(".remark"))
    == ["You drew 9 semitones in 1.9 s", "You drew 4 semitones", jumped]
  expect tab.count(css(".caught")) == 2 and tab.count(css(".missed, .leftover")) == 0
  saved = json.decode<SavedNight>(tab.stored(:local, "night") else "")
  expect saved.ear.verdicts(:rise) == [:caught, :jumped]
}

test "a break in place of the first rise is jumped, with no miss and no addition"
    with test_tabs, Speaker = SilentSpeaker {} {
  tab = review_on_page(two_rises(), [
    [(2, 1000), (26, 1000)],
    [(27, 1900), (50, 1900)],
    [(51, 1500), (111, 2200)],
  ])
  expect tab.texts(css(".remark"))
    == [jumped, "You drew 4 semitones", "You drew 7 semitones in 2.4 s"]
  expect tab.texts(css(".leftover")) == []
  tab.reload()
  expect record(tab) == ["Rise: missed 0 of the last 2", "Break down: missed 0 of the last 1"]
}

test "a fall that's jumped straight after a hold still wins the wolf"
    with test_tabs, Speaker = SilentSpeaker {} {
  call = Call { start: 5, moves: [rise(12, 40), hold(25), fall(4, 15), rise(7, 25)] }
  tab = review_on_page(call, [
    [(2, 500), (42, 1700), (74, 1700)],
    [(75, 1300), (82, 1300), (107, 2000)],
  ])
  expect tab.texts(css(".remark"))[2] == jumped and tab.count(css(".caught")) == 3
  expect scores(tab) == ["78", "100", "100"] and tab.is_visible("Your pack 1 of 8")
}

test "a rise that's flicked in 0.28 s is jumped" with test_tabs, Speaker = SilentSpeaker {} {
  tab = review_on_page(arch(), [[(2, 700), (12, 700), (19, 1500), (57, 1500), (82, 700)]])
  expect tab.texts(css(".remark"))[0] == jumped and tab.texts(css(".leftover")) == []
  expect scores(tab) == ["66", "100", "100"]
}

test "the same rise in 0.32 s is a slide, after a lead-in"
    with test_tabs, Speaker = SilentSpeaker {} {
  tab = review_on_page(arch(), [[(2, 700), (12, 700), (20, 1500), (57, 1500), (82, 700)]])
  expect tab.texts(css(".remark"))[0] == "You drew 8 semitones in 0.3 s"
  expect tab.texts(css(".leftover")) == ["You added something before the call’s first move."]
  expect scores(tab) == ["94", "100", "71"] and tab.is_visible("Your pack 1 of 8")
}

test "lifting the pen and carrying on along the same slide is still a slide"
    with test_tabs, Speaker = SilentSpeaker {} {
  tab = review_on_page(two_rises(), [
    [(2, 1000), (50, 1900)],
    [(51, 1500), (81, 1850)],
    [(82, 1860), (111, 2200)],
  ])
  expect tab.count(css(".caught")) == 3 and tab.is_visible("Your pack 1 of 8")
}

test "a lesson doesn't count a break in place of its rise or fall"
    with test_tabs, Speaker = SilentSpeaker {} {
  set_time_limit(120s)
  tab = open_with_tarn()
  tab.click("Practise rises")
  for pup in 0..6 {
    if pup > 0 { tab.click("Next pup") }
    wait(3.5s)
    corners = corners_heard().map(((tick, pitch)) => (tick + 5, pitch))
    half_way = (corners[1].0 + corners[2].0) / 2
    draw(tab, corners[..2] + [(half_way, corners[1].1)])
    draw(tab, [(half_way + 1, corners[2].1)] + corners[2..])
    tab.click("Howl back")
    expect tab.texts(css(".remark"))[1] == jumped and tab.count(css(".caught")) == 2
    wait(1s)
  }

  expect tab.texts(css(".result strong")) == ["0 of 6"]
}

// A copy in straight strokes, but one slide is level until this percentage of its time, and then
// jumps in so many ticks and is level again.
fn with_slide_jumped(call: Call, slide: Int, percent: Int, ticks: Int) -> List<Int> {
  corners = corners_of_call(call)
  ((start, from), (end, to)) = (corners[slide], corners[slide + 1])
  jump = start + (end - start - ticks) * percent / 100
  through(corners[..=slide] + [(jump, from), (jump + ticks, to)] + corners[slide + 1..])
}

test "whichever slide is drawn as a jump or a flick, it alone is marked, and nothing is added" {
  set_time_limit(120s)
  var rng = random.new(each(0..4))
  for _ in 0..20 {
    call = wolf_or_pup(edit rng)
    for slide in slides_of(call) {
      for (percent, ticks) in [(25, 1), (50, 1), (75, 1), (50, 2), (50, 4)] {
        line = with_slide_jumped(call, slide, percent, ticks)
        review = review_line(call, line)
        expect (call, slide, review.marks_only(slide, :jumped)) == (call, slide, true)
        expect (review.cuts[0], review.cuts[call.moves.size]) == (0, line.size - 1)
      }
    }
  }
}

test "a line that only holds and breaks has no slide ticked, whatever the call" (seed: u32) {
  set_time_limit(120s)
  var rng = random.new(seed), line = List.filled(rng.between(13, 30), 0)
  for _ in 0..rng.between(1, 6) {
    cents = rng.between(101, 1200) * [1, -1][rng.below(2)]
    line.grow_by(rng.between(4, 20), line[line.size - 1] + cents)
  }

  review = review_line(any_call(edit rng), line)
  expect not review.notes.any(note => note.move.kind is :rise | :fall and note.verdict == :caught)
}

test "a slide is ticked though the pen skips up to half of it, and carries on along it" {
  set_time_limit(120s)
  for call in pack_of_calls(each(0..2), ear_missing([0, 0, 2, 2])) {
    (line, joints) = (through(corners_of_call(call)), call.joints())
    for slide in slides_of(call) {
      ticks = call.moves[slide].ticks
      for gap in [1, 4, min(ticks / 2, 12)] {
        gaps = List.filled_by(gap, tick => joints[slide] + (ticks - gap) / 2 + tick + 1)
        expect (call, attempt_at(call, traced(line, gaps)).review.ticks_all()) == (call, true)
      }
    }
  }
}
