import test_tabs { css, open_tab, wait }
import ./page { QuietSpeaker, drawn_tilt, number_in }

with test_tabs, Speaker = QuietSpeaker {}

test "the jar opens level, with its water drawn equally deep in both chambers" {
  tab = open_tab("/")
  expect drawn_tilt(tab) == 0.0

  // The tube holds 20 of the 450 ml, and 215 ml stands 14.4 mm below a ball's centre.
  expect number_in(tab, "#spout .water", "y").is_near(14.4, 0.1)
  expect number_in(tab, "#bird .water", "y").is_near(14.4, 0.1)
  expect number_in(tab, "#tube .stream", "height") == 19.0
  expect number_in(tab, "#spill", "height") == 0.0
}

test "a tilted jar's water is drawn in the lower chamber, with a level surface" {
  tab = open_tab("/")
  tab.type("Tilt", "35")
  wait(12s)
  expect drawn_tilt(tab) == 35.0
  expect tab.attribute(css("#bird > g"), "transform") == "translate(80 -56) rotate(-35)"

  // Nearly all 450 ml is in the bird, where it stands about 10 mm above the centre.
  expect number_in(tab, "#bird .water", "y").is_near(-10.3, 0.7)
  expect number_in(tab, "#tube .stream", "height") < 0.5
}
