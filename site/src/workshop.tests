import test_tabs { css, open_tab, wait }
import ./page {
  QuietSpeaker, cues_during, drawn_tilt, number_in, numbers_in, open_page, press_call, readings,
  search_for, shaping_sliders, step,
}
import ./speaker { Speaker }

with test_tabs, Speaker = QuietSpeaker {}

test "each slider changes its own reading and its own part of the drawing" {
  tab = open_tab("/")
  expect readings(tab) == ["450 ml", "19 mm wide", "3 ml, near 1,386 Hz", "plugged"]
  tab.type("Water", "1000")
  tab.type("Tube", "12")
  tab.type("Whistle cavity", "9")
  expect readings(tab) == ["1,000 ml", "12 mm wide", "9 ml, near 800 Hz", "plugged"]
  expect number_in(tab, "#tube-hollow rect", "height") == 12.0

  // A ball of 9 ml has a radius of 12.9 mm.
  expect number_in(tab, "#whistle", "r") == 12.9
}

test "Home, an arrow and End give each slider's least setting, its next and its most" {
  tab = open_page()
  expected = [
    ["0 ml", "10 ml", "1,200 ml"],
    ["6 mm wide", "7 mm wide", "24 mm wide"],
    ["1 ml, near 2,400 Hz", "2 ml, near 1,697 Hz", "14 ml, near 641 Hz"],
    ["plugged", "1 ml, near 2,400 Hz", "6 ml, near 980 Hz"],
  ]

  for i, slider in shaping_sliders {
    for press, key in ["home", "right", "end"] {
      tab.focus(slider)
      tab.key_down(key)
      wait(300ms)
      expect readings(tab)[i] == expected[i][press] and drawn_tilt(tab) == 0.0
      tab.key_up(key)
    }
  }
}

test "water is poured in a little at a time, and a change of mind turns it around" {
  tab = open_tab("/")
  tab.type("Water", "1200")
  wait(1s)

  // The jug adds 240 ml a second to the 450 that were there.
  expect tab.texts(css(".total dd")) == ["690 ml"]
  tab.type("Water", "500")
  wait(1s)
  expect tab.texts(css(".total dd")) == ["500 ml"]
}

test "the second whistle is drawn and heard only while it's unplugged" {
  tab = open_tab("/")
  tab.type("Second whistle", "4")
  expect readings(tab)[3] == "4 ml, near 1,200 Hz"
  expect number_in(tab, "#second-whistle", "r") == 9.85
  tab.click("Rock it for me")
  expect cues_during(1s).any(cue => cue.second_voice is :whistling(_, _))
  tab.type("Second whistle", "0")
  expect tab.count(css("#second-whistle")) == 0
  expect cues_during(6s).all(cue => cue.second_voice is :silent)
}

test "only the whistle that's singing glows" {
  tab = open_tab("/")
  press_call(tab, "Long sigh")
  tab.type("Second whistle", "1")
  wait(1s)
  expect tab.count(css("#whistle.singing")) == 1 and tab.count(css("#second-whistle.singing")) == 0
}

test "a press on either end of a mark sets its slider to that end" {
  set_time_limit(120s)
  tab = open_page()
  tab.resize(each(390, 1280), 844)
  for (title, slider) in [("Bubbles", "Water"), ("Warble", "Tube"), ("Duet", "Second whistle")] {
    for end in 0..2 {
      tab.click("Start again")
      search_for(tab, title)
      (mark, track) = (tab.bounding_box(css(".mark")), tab.bounding_box(slider))
      wanted = numbers_in(step(tab))[end]
      tab.point_at(slider, mark.x - track.x + 1.0 + F64(end) * (mark.width - 2.0), 8.0)
      tab.pointer_down()
      expect tab.value(slider) == "{wanted}" and tab.bounding_box(slider) == track
      tab.pointer_up()
    }
  }
}
