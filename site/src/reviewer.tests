// Which lines win a wolf. Repeating the call of one that's in the pack never does.
import random
import test_tabs { css }
import ./drawings { attempt_at, curved_and_straight, drawn_by_hand, gaps_in_holds, traced }
import ./ear { Ear }
import ./playing { SilentSpeaker, review_on_page, scores }
import ./samples { any_call, break_down, break_up, fall, hold, pack_of_calls, rise }
import ./voice { Speaker }

test "an old call with a gap in its hold wins nothing" with test_tabs, Speaker = SilentSpeaker {} {
  known = Call { start: 5, moves: [rise(12, 38), fall(5, 30), hold(21), fall(7, 21)] }
  call = Call { start: 10, moves: [rise(12, 45), hold(21), break_down(5), fall(7, 37)] }
  tab = review_on_page(
    call,
    [[(2, 500), (40, 1700), (70, 1200), (74, 1200)], [(87, 1200), (91, 1200), (112, 500)]],
    known: known,
  )
  expect scores(tab) == ["76", "100", "28"] and tab.is_visible("Your pack 1 of 8")
}

test "an old call wins nothing though it's like the caller's once its gap is closed up"
    with test_tabs, Speaker = SilentSpeaker {} {
  known = Call { start: 15, moves: [rise(4, 21), hold(37), fall(12, 46)] }
  call = Call { start: 15, moves: [hold(21), fall(5, 29), hold(25), fall(5, 29)] }
  tab = review_on_page(
    call,
    [[(2, 1500), (23, 1900)], [(36, 1900), (60, 1900), (106, 700)]],
    known: known,
  )
  expect tab.is_visible("Your pack 1 of 8")
}

test "an old call wins nothing though it's like the caller's when it's drawn in straight lines"
    with test_tabs, Speaker = SilentSpeaker {} {
  known = Call {
    start: 3,
    moves: [rise(9, 29), break_down(7), rise(10, 29), break_up(4), hold(25), fall(9, 29)],
  }

  call = Call {
    start: 7,
    moves: [rise(5, 21), fall(9, 18), break_up(7), rise(9, 18), hold(24), fall(9, 24)],
  }

  corners = [(2, 300), (31, 1200), (32, 500), (61, 1500), (62, 1900), (87, 1900), (116, 1000)]
  (moss, shape) = each((some(known), "50"), (none, "70"))
  tab = review_on_page(call, [corners], known: moss)
  remarks = tab.texts(css(".remark"))
  expect remarks[1].starts_with("Jumped") and remarks[2].starts_with("Smoothed")
  expect tab.count(css(".caught")) == 4 and scores(tab) == [shape, "100", "50"]

  // The same line wins Tarn if Moss isn't in the pack.
  expect tab.texts(css(".member")) == [if moss is none { "Tarn" } else { "Moss" }]
}

test "no call in a pack wins a later wolf, wherever the pen is lifted in its holds" {
  set_time_limit(120s)
  pack = pack_of_calls(each(0..4), Ear())
  for seat, call in pack {
    for known in pack[..seat] {
      for line in curved_and_straight(known) {
        for gap in [3, 12] {
          ink = traced(line, gaps_in_holds(line, gap))
          expect not attempt_at(call, ink, known: pack[..seat]).review.is_good_copy()
        }
      }
    }
  }
}

test "any call is known again, curved or straight, at any height and with gaps anywhere" (
  seed: u32,
  height: i16,
) {
  var rng = random.new(seed)
  call = any_call(edit rng)
  for line in curved_and_straight(call) {
    gaps = List.filled_by(rng.below(100), _ => rng.between(1, line.size - 2))
    ink = traced(line.map(pitch => pitch + height), gaps)
    expect retraces(call.contour(), ink.contour(), ink.gaps())
  }
}

test "a copy of the caller isn't taken for an old call" {
  set_time_limit(120s)
  pack = pack_of_calls(each(0..4), Ear())
  for seat, call in pack {
    for line in curved_and_straight(call) {
      ink = traced(line, gaps_in_holds(line, 12))
      expect attempt_at(call, ink, known: pack[..seat]).review.is_good_copy()
    }
  }
}

test "a line with a fault gets half marks for shape if loading's score gives it no more"
    with test_tabs, Speaker = SilentSpeaker {} {
  call = Call { start: 15, moves: [rise(4, 35), fall(9, 18), rise(9, 35), fall(7, 24)] }
  tab = review_on_page(call, [
    [(2, 1200), (19, 1200)],
    [(20, 1600), (37, 1600), (55, 700), (90, 1600), (114, 900)],
  ])
  expect tab.texts(css(".remark"))[0].starts_with("Jumped") and tab.count(css(".caught")) == 3
  expect scores(tab) == ["50", "100", "100"] and tab.is_visible("Your pack 0 of 8")
}

test "an unsteady hand can win every wolf" {
  seed = each(0..12)
  for index, call in pack_of_calls(seed, Ear()) {
    review = review_line(call, drawn_by_hand(call, seed + index))
    expect review.is_good_copy() and review.notes.all(note => note.verdict == :caught)
  }
}
