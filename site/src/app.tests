import test_tabs { open_tab }
import ./page { QuietSpeaker }

with test_tabs, Speaker = QuietSpeaker {}

test "nothing that a visitor does at random breaks the page" {
  set_time_limit(120s)
  tab = open_tab("/")
  tab.set_frame_rate(4)
  tab.run_random_steps(60)
  expect tab.is_visible("The Jar That Whistles")
}
