// Repeating the call of a wolf that's in the pack never wins a new wolf.
import test_tabs
import ./call { Call }
import ./playing { SilentSpeaker, review_on_page, scores }
import ./samples { break_down, fall, hold, rise }
import ./voice { Speaker }

test "an old call with a gap in its hold wins nothing" with test_tabs, Speaker = SilentSpeaker {} {
  known = Call { start: 5, moves: [rise(12, 38), fall(5, 30), hold(21), fall(7, 21)] }
  call = Call { start: 10, moves: [rise(12, 45), hold(21), break_down(5), fall(7, 37)] }
  tab = review_on_page(
    call,
    [[(2, 500), (40, 1700), (70, 1200), (74, 1200)], [(87, 1200), (91, 1200), (112, 500)]],
    known: known,
  )
  expect scores(tab) == ["76", "100", "28"] and tab.is_visible("Your pack 1 of 8")
}
