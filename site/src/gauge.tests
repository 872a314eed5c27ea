import test_tabs { becomes_true, css, open_tab, wait }
import ./page { QuietSpeaker, number_in }
import ./speaker { Speaker }

with test_tabs, Speaker = QuietSpeaker {}

test "the gauge says how fast the air must be for the easier whistle" {
  tab = open_tab("/")
  expect tab.texts(css(".condition")) == ["It sings at 50 ml a second or more."]

  // That's 50 of the 130 that fill the right half.
  expect number_in(tab, ".threshold", "x") == 69.2
  tab.type("Second whistle", "6")
  expect tab.texts(css(".condition")) == ["It sings at 35 ml a second or more."]
  expect tab.count(css(".threshold")) == 2
}

test "in every frame, the bar is lit just when it has passed the mark" {
  tab = open_tab("/")
  tab.click("Rock it for me")
  var lit = 0, inward = 0
  for _ in 0..100 {
    wait(40ms)
    left = number_in(tab, ".flow-bar", "x")
    is_lit = tab.count(css(".flow-bar.singing")) == 1
    expect is_lit == (left + number_in(tab, ".flow-bar", "width") > 69.2)
    if is_lit { lit += 1 }
    if left < 40.0 { inward += 1 }
  }

  expect lit > 10 and inward > 10
}

test "the bar is lit when the second whistle sings alone" {
  tab = open_tab("/")
  tab.type("Tube", "11")
  tab.type("Whistle cavity", "1")
  tab.type("Second whistle", "6")
  tab.type("Tilt", "35")
  expect becomes_true(1s, () => tab.count(css("#second-whistle.singing")) == 1)
  expect tab.count(css("#whistle.singing")) == 0 and tab.count(css(".flow-bar.singing")) == 1
}

test "the gauge says when the whistle is flooded, and when it has drained" {
  tab = open_tab("/")
  tab.set_frame_rate(12)
  tab.type("Water", "900")
  tab.type("Tilt", "35")
  expect becomes_true(10s, () => tab.is_visible("Flooded, so it can only bubble."))
  tab.type("Tilt", "0")
  expect becomes_true(2s, () => tab.is_visible("It sings at 50 ml a second or more."))
}

test "the gauge says why an empty jar won't sing" {
  tab = open_tab("/")
  tab.type("Water", "0")
  wait(2s)
  expect tab.texts(css(".condition")) == ["The jar is dry, so add some water."]
}
