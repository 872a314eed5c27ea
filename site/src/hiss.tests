// When the page says that the air is too slow to sing.
import test_tabs { becomes_true, css, open_tab, wait }
import ./page { QuietSpeaker, open_page, press_call, search_for, too_slow }
import ./speaker { Speaker }
import ./whistle { Voice }

with test_tabs, Speaker = QuietSpeaker {}

const hiss = Cue { voice: :hissing(0.2) }
const note = Cue { voice: :whistling(900.0, 1.0) }

// Whether the words show after each cue has been held for its number of ticks.
fn complains_after(stretches: [(Cue, Int)]) -> Bool {
  var watch = HissWatch()
  for (cue, ticks) in stretches {
    for _ in 0..ticks { watch.hear(cue) }
  }

  watch.says_air_is_too_slow()
}

test "it takes two seconds of hissing in all, after the first half second" {
  expect not complains_after([(hiss, 599)]) and complains_after([(hiss, 600)])
  pause = Cue { voice: each(Voice.silent, Voice.inhaling(0.5), Voice.bubbling(0.5)) }
  expect not complains_after([(hiss, 300), (pause, 2000), (hiss, 299)])
  expect complains_after([(hiss, 300), (pause, 2000), (hiss, 300), (pause, 2000)])
}

test "a note from either whistle ends the complaint for good, unless the old shape sang it" {
  sung = each(note, Cue { ..hiss, second_voice: note.voice })
  expect not complains_after([(hiss, 600), (sung, 1)])
  expect not complains_after([(sung, 121), (hiss, 2000)])
  expect complains_after([(sung, 120), (hiss, 480)])
}

test "a jar that only hisses says why, until it's reshaped" {
  tab = open_tab("/")
  tab.set_frame_rate(20)
  tab.type("Tube", "7")
  tab.type("Tilt", "35")
  wait(2400ms)
  expect not tab.is_visible(too_slow)
  wait(500ms)
  expect tab.is_visible(too_slow)
  tab.type("Tube", "19")
  expect not tab.is_visible(too_slow)
  expect becomes_true(1s, () => tab.count(css("#whistle.singing")) == 1)
}

test "the words go at the next note, which a steeper tip brings" {
  tab = open_tab("/")
  tab.set_frame_rate(20)
  tab.type("Tube", "10")
  tab.type("Whistle cavity", "12")
  tab.type("Tilt", "6")
  expect becomes_true(3s, () => tab.is_visible(too_slow))
  tab.type("Tilt", "35")
  expect becomes_true(1s, () => tab.count(css("#whistle.singing")) == 1)
  expect not tab.is_visible(too_slow)
}

test "the words about slow air give way to a stalled pour's, and come back after it" {
  tab = open_page()
  tab.type("Tube", "6")
  tab.type("Water", "1200")
  expect becomes_true(3s, () => tab.has_text(css(".panel .stall"), "The spout is full"))
  always(
    () => tab.is_visible(too_slow) != tab.has_text(css(".panel .stall"), "The spout is full"),
    () => wait(16s),
  )

  expect tab.is_visible(too_slow)
}

test "a minute of rocking the opening jar never says that the air is too slow" {
  set_time_limit(120s)
  tab = open_page()
  tab.click("Rock it for me")
  always(() => not tab.is_visible(too_slow), () => wait(60s))
}

test "a borrowed jar may hiss all it likes, and a fresh start has no complaint" {
  tab = open_page()
  tab.type("Tube", "7")
  tab.type("Tilt", "35")
  expect becomes_true(3s, () => tab.is_visible(too_slow))
  if each(true, false) { press_call(tab, "Drawn breath") } else { tab.click("Start again") }
  always(() => not tab.is_visible(too_slow), () => wait(20s))
}

test "a search takes the place of the complaint that the air is too slow" {
  tab = open_page()
  tab.type("Tube", "7")
  tab.type("Tilt", "35")
  expect becomes_true(3s, () => tab.is_visible(too_slow))
  search_for(tab, "Warble")
  always(() => not tab.is_visible(too_slow), () => wait(3s))
  tab.click("Give up")
  wait(1800ms)
  expect not tab.is_visible(too_slow)
  expect becomes_true(400ms, () => tab.is_visible(too_slow))
}
