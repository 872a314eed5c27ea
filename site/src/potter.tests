import test_tabs { becomes_true, css, open_tab, wait }
import ./page { QuietSpeaker }
import ./speaker { Speaker }

with test_tabs, Speaker = QuietSpeaker {}

const too_slow = "The air is too slow to sing. Try a steeper tip, a wider tube or a larger cavity."

test "a jar that only hisses says why, until it's reshaped" {
  tab = open_tab("/")
  tab.set_frame_rate(20)
  tab.type("Tube", "7")
  tab.type("Tilt", "35")
  wait(2400ms)
  expect not tab.is_visible(too_slow)
  wait(500ms)
  expect tab.is_visible(too_slow)
  tab.type("Tube", "19")
  expect not tab.is_visible(too_slow)
  expect becomes_true(1s, () => tab.count(css("#whistle.singing")) == 1)
}

test "the words go at the next note, which a steeper tip brings" {
  tab = open_tab("/")
  tab.set_frame_rate(20)
  tab.type("Tube", "10")
  tab.type("Whistle cavity", "12")
  tab.type("Tilt", "6")
  expect becomes_true(3s, () => tab.is_visible(too_slow))
  tab.type("Tilt", "35")
  expect becomes_true(1s, () => tab.count(css("#whistle.singing")) == 1)
  expect not tab.is_visible(too_slow)
}

test "a minute of rocking the opening jar never says that the air is too slow" {
  tab = open_tab("/")
  tab.set_frame_rate(10)
  tab.click("Rock it for me")
  always(() => not tab.is_visible(too_slow), () => wait(60s))
}

test "a borrowed jar may hiss all it likes, and a fresh start has no complaint" {
  tab = open_tab("/")
  tab.set_frame_rate(10)
  tab.type("Tube", "7")
  tab.type("Tilt", "35")
  expect becomes_true(3s, () => tab.is_visible(too_slow))
  tab.click(each(css("li strong", text: "Drawn breath"), css("button", text: "Start again")))
  always(() => not tab.is_visible(too_slow), () => wait(20s))
}
