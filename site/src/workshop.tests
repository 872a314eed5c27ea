import test_tabs { css, open_tab, wait }
import ./page { QuietSpeaker, number_in }
import ./speaker { Speaker }

with test_tabs, Speaker = QuietSpeaker {}

test "each slider changes its own reading and its own part of the drawing" {
  tab = open_tab("/")
  expect tab.texts(css(".reading")) == ["450 ml", "19 mm wide", "3 ml, near 1,386 Hz"]
  tab.type("Water", "1000")
  tab.type("Tube", "12")
  tab.type("Whistle cavity", "9")
  expect tab.texts(css(".reading")) == ["1,000 ml", "12 mm wide", "9 ml, near 800 Hz"]
  expect number_in(tab, "#tube-hollow rect", "height") == 12.0

  // A ball of 9 ml has a radius of 12.9 mm.
  expect number_in(tab, ".cavity", "r") == 12.9
}

test "water is poured in a little at a time, and a change of mind turns it around" {
  tab = open_tab("/")
  tab.type("Water", "1200")
  wait(1s)

  // The jug adds 240 ml a second to the 450 that were there.
  expect tab.texts(css(".total dd")) == ["690 ml"]
  tab.type("Water", "500")
  wait(1s)
  expect tab.texts(css(".total dd")) == ["500 ml"]
}
