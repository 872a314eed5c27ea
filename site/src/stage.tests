// What the picture shows of the jar, its water and its air.
import test_tabs { BrowserTab, becomes_true, css, open_tab, wait }
import ./page { QuietSpeaker, drawn_tilt, number_in, press_call }
import ./speaker { Speaker }

with test_tabs, Speaker = QuietSpeaker {}

test "the jar opens level, with its water drawn equally deep in both chambers" {
  tab = open_tab("/")
  expect drawn_tilt(tab) == 0.0

  // The tube holds 20 of the 450 ml, and 215 ml stands 14.4 mm below a ball's centre.
  expect number_in(tab, "#spout .water", "y").is_near(14.4, 0.1)
  expect number_in(tab, "#bird .water", "y").is_near(14.4, 0.1)
  expect number_in(tab, "#tube .stream", "height") == 19.0
  expect number_in(tab, "#spill", "height") == 0.0
}

test "a tilted jar's water is drawn in the lower chamber, with a level surface" {
  tab = open_tab("/")
  tab.type("Tilt", "35")
  wait(12s)
  expect drawn_tilt(tab) == 35.0
  expect tab.attribute(css("#bird > g"), "transform") == "translate(80 -56) rotate(-35)"

  // Nearly all 450 ml is in the bird, where it stands about 10 mm above the centre.
  expect number_in(tab, "#bird .water", "y").is_near(-10.3, 0.7)

  // No stream is left in the tube, but the bird's pool backs up into it.
  expect number_in(tab, "#tube .stream", "height") < 0.5
  expect number_in(tab, "#tube g .water", "y") == number_in(tab, "#bird .water", "y")
}

test "a singing whistle glows and sends out ripples, which are gone once it stops" {
  tab = open_tab("/")
  expect tab.count(css(".singing, .ripple, .gulp, .cascade")) == 0
  tab.key_down("right")
  expect becomes_true(1s, () => tab.count(css("#whistle.singing")) == 1)
  expect becomes_true(1s, () => tab.count(css(".gulp")) > 0 and tab.count(css(".ripple")) > 0)
  expect tab.count(css("#bird .cascade")) == 1 and tab.count(css("#spout .cascade")) == 0
  wait(6s)
  expect tab.count(css(".singing, .ripple, .gulp")) == 0
}

test "a flooded whistle is drawn full of water, and blows foam but no ripples" {
  tab = open_tab("/")
  tab.set_frame_rate(20)
  tab.type("Water", "1100")
  wait(1s)
  expect tab.count(css(".pour")) == 1
  wait(6s)
  expect tab.count(css(".pour, .flooded, .foam, .drop")) == 0
  tab.type("Tilt", "35")
  wait(2500ms)
  expect tab.count(css(".whistles.flooded")) == 1 and tab.count(css(".singing, .ripple")) == 0
  expect tab.count(css(".foam")) > 0 and tab.count(css(".drop")) > 0
}

// How far the whistle is drawn below the bird's water. It's 80 mm from the ball's centre, at 32°.
fn drawn_whistle_depth(tab: BrowserTab) -> F64 {
  transform = tab.attribute(css("#bird > g"), "transform") else panic("the bird has no water")
  turn = transform.replace("translate(80 -56) rotate(", "").replace(")", "")
  surface_angle = turn.to_float() else panic("it isn't a rotation")
  whistle_height = 80.0 * (32.0 - surface_angle).to_radians().cos()
  water_height = -number_in(tab, "#bird .water", "y")
  water_height - whistle_height
}

test "in every frame, the whistle is flooded just when the sloshing water is drawn over it" {
  tab = open_tab("/")
  tab.set_frame_rate(25)
  press_call(tab, "Bubbles")
  var under = 0, singing = 0
  for frame in 0..100 {
    if frame % 6 == 0 {
      tab.type("Tilt", if frame % 12 == 0 { "35" } else { "20" })
    }

    wait(40ms)
    if tab.count(css(".whistles.flooded")) == 1 {
      expect drawn_whistle_depth(tab) > -0.05 and tab.count(css(".singing")) == 0
      under += 1
    } else {
      expect drawn_whistle_depth(tab) < 0.05
      singing += tab.count(css("#whistle.singing"))
    }
  }

  expect under > 10 and singing > 10
}

test "the parts are named while the jar is level and cut open" {
  tab = open_tab("/")
  expect tab.texts(css(".labels.shown text")) == ["Open spout", "Tube", "Whistle", "Trapped air"]
  tab.type("Tilt", "10")
  wait(500ms)
  expect tab.count(css(".labels.shown")) == 0
}

test "the jar can be closed up, and still sings" {
  tab = open_tab("/")
  expect tab.count(css(".paintwork.shown")) == 0
  tab.click("Cutaway")
  expect tab.count(css(".paintwork.shown")) == 1 and tab.count(css(".labels.shown")) == 0
  tab.key_down("right")
  expect becomes_true(1s, () => tab.count(css(".ripple")) > 0)
}
