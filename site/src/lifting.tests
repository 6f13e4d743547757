// A pen that's lifted for a break seldom comes down just where it left off.
import test_tabs { css }
import ./call { Call }
import ./playing { SilentSpeaker, draw, ready_to_draw }
import ./samples { break_down, break_up, fall, rise }
import ./voice { Speaker }

test "a pen that comes down a little further on has still made a break"
    with test_tabs, Speaker = SilentSpeaker {} {
  moves = [rise(12, 33), break_down(5), fall(9, 26), break_up(9), fall(7, 26), rise(12, 19)]
  tab = ready_to_draw(call: Call { start: 7, moves })
  tab.set_reduced_motion(true)
  draw(tab, [(2, 700), (35, 1900)])
  draw(tab, [(46, 1400), (62, 500)])
  draw(tab, [(73, 1400), (89, 700), (108, 1900)])
  tab.click("Howl back")
  expect tab.texts(css(".caught strong"))
    == ["Rise", "Break down", "Fall", "Break up", "Fall", "Rise"]
  expect tab.is_visible("Your pack 1 of 8")
}
