import test_tabs { wait }
import ./playing { answer, night_with, open_night, tarns_corners }

test "the real synthesizer can be interrupted at any point" with test_tabs {
  set_time_limit(120s)
  tab = open_night(night_with(3))
  for button in ["Listen", "Chorus", "Hush", "Chorus", "Rise"] { tab.click(button) }
  answer(tab, tarns_corners)
  wait(1s)
  expect tab.is_visible("Aligned")
  tab.run_random_steps(60)
}
