import test_tabs { becomes_true, css, open_tab, wait }
import ./page { QuietSpeaker, cues_during, press_call }

with test_tabs, Speaker = QuietSpeaker {}

fn is_note(cue: Cue) -> Bool { cue.voice is :whistling(_, _) }

test "the speaker is woken by a click or a key, and not before" {
  tab = open_tab("/")
  wait(100ms)
  expect Speaker.wake.calls.is_empty()
  if each(true, false) { tab.click("Rock it for me") } else { tab.press("right") }
  expect not Speaker.wake.calls.is_empty()
}

test "the speaker gets 240 cues a second, at any frame rate" {
  tab = open_tab("/")
  tab.set_frame_rate(each(20, 120))
  wait(200ms)
  expect 228 <= cues_during(1s).size <= 252
}

test "tipping toward the bird plays notes, and tipping back plays a breath and a gurgle" {
  tab = open_tab("/")
  expect cues_during(500ms).all(cue => cue.voice is :silent)
  tab.key_down("right")
  expect cues_during(3s).any(is_note)
  tab.key_down("left")
  back = cues_during(2s)
  expect not back.any(is_note) and back.any(cue => cue.voice is :inhaling(_))
  expect back.any(cue => cue.stream < -50.0 and cue.starts_gulp)
}

test "both whistles play notes until they're shown flooded, and then only bubbles" {
  tab = open_tab("/")
  press_call(tab, "Bubbles")
  tab.type("Second whistle", "6")
  expect cues_during(500ms).any(cue => is_note(cue) and cue.second_voice is :whistling(_, _))
  expect becomes_true(3s, () => tab.count(css(".whistles.flooded")) == 1)

  // The water may slosh clear again at first.
  wait(500ms)
  flooded = cues_during(1s)
  expect tab.count(css(".whistles.flooded")) == 1 and flooded.size > 200
  expect flooded.all(cue => cue.voice is :bubbling(_) and cue.second_voice is :bubbling(_))
}

test "a muted jar plays nothing, and is heard again once it's unmuted" {
  tab = open_tab("/")
  tab.click("Mute")
  tab.click("Rock it for me")
  expect cues_during(3s).all(cue => cue == Cue {})
  tab.click("Unmute")
  expect cues_during(5s).any(is_note)
}

test "pouring water in splashes, and taking it out doesn't" {
  tab = open_tab("/")
  tab.type("Water", "350")
  expect not cues_during(1s).any(cue => cue.is_splashing)
  tab.type("Water", "450")
  expect cues_during(1s).count(cue => cue.is_splashing) == 100
}

test "a hidden tab picks up where it left off, and doesn't race to catch up" {
  tab = open_tab("/")
  tab.click("Rock it for me")
  wait(500ms)
  tab.hide()
  expect cues_during(30s).is_empty()
  before = Speaker.play.calls.size
  tab.show()
  wait(100ms)

  // The gap counts as a tenth of a second, and then another tenth has passed.
  expect 40 <= Speaker.play.calls[before..].sum(call => call.args.cues.size) <= 52
}
