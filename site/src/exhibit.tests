// "Start again", which puts all of the exhibit's state back.
import test_tabs { BrowserTab, becomes_true, css, open_tab, wait }
import ./page {
  QuietSpeaker, cues_during, drawn_tilt, figures, found, open_page, press_call, readings, score,
  search_for,
}
import ./speaker { Speaker }

with test_tabs, Speaker = QuietSpeaker {}

fn expect_opening_page(tab: BrowserTab, opening_screen: Str) {
  expect drawn_tilt(tab) == 0.0 and tab.screen() == opening_screen
  expect tab.texts(css(".sum dd")) == ["215", "20", "215", "0", "450 ml"]
  expect score(tab) == "0 of 6 found" and tab.is_checked("Cutaway")
  expect tab.count(css(".heard, .found, .mark, #roll *, .pour, .drop, .ripple, .paintwork.shown"))
    == 0
}

fn expect_fresh_start(tab: BrowserTab, opening_screen: Str) {
  tab.click("Start again")
  expect_opening_page(tab, opening_screen)
  cues = cues_during(10s)
  expect cues.size > 2300
  expect cues.all(cue => cue.voice is :silent and cue.stream.abs() < 1.0 and not cue.is_splashing)
  expect_opening_page(tab, opening_screen)
}

test "Start again brings back the opening page at once, and it stays still and silent" {
  tab = open_tab("/")
  tab.set_frame_rate(12)
  opening_screen = tab.screen()
  tab.type("Tilt", "-35")
  wait(8s)
  expect found(tab) == ["Drawn breath"]
  tab.type("Water", "1200")
  wait(2s)
  expect tab.has_text(css(".panel .stall"), "The spout is full")
  tab.click("Mute")
  tab.click("Cutaway")
  search_for(tab, "Duet")
  expect_fresh_start(tab, opening_screen)
}

test "Start again ends a call in the middle of its flood, and the jar is the next visitor's own" {
  tab = open_tab("/")
  tab.set_frame_rate(12)
  opening_screen = tab.screen()
  press_call(tab, "Bubbles")
  expect becomes_true(8s, () => tab.count(css(".heard")) == 1 and tab.count(css(".drop")) > 0)
  expect_fresh_start(tab, opening_screen)
  tab.click("Rock it for me")
  wait(2s)
  expect found(tab) == ["Run of chirps"]
}

test "Start again forgets the jar that the last visitor had set aside" {
  tab = open_page()
  tab.type("Tube", "22")
  press_call(tab, "Warble")
  wait(1s)
  tab.click("Start again")
  press_call(tab, "Duet")
  wait(1s)
  search_for(tab, "Bubbles")
  expect readings(tab) == ["450 ml", "19 mm wide", "3 ml, near 1,386 Hz", "plugged"]
  expect figures(tab) == [215, 20, 215, 0, 450]
}
