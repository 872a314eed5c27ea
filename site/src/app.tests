import test_tabs { becomes_true, open_tab, wait }
import ./page { QuietSpeaker, found, open_page, praise, score, search_for, step }

with test_tabs, Speaker = QuietSpeaker {}

test "nothing that a visitor does at random breaks the page" {
  set_time_limit(120s)
  tab = open_tab("/")
  tab.set_frame_rate(4)
  tab.run_random_steps(60)
  expect tab.is_visible("The Jar That Whistles")
}

test "the example in README.md goes as it says" {
  set_time_limit(120s)
  tab = open_page()
  tab.click("Rock it for me")
  wait(2s)
  expect found(tab) == ["Run of chirps"]
  wait(3s)
  expect found(tab) == ["Run of chirps", "Drawn breath"] and score(tab) == "2 of 6 found"
  wait(each(0s, 2s, 5s))
  search_for(tab, "Duet")
  expect step(tab).starts_with("Open up the second whistle.")
  tab.type("Second whistle", "3")
  expect becomes_true(10s, () => tab.is_visible(praise("Duet")))
}
