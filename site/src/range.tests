// What a finger does to a slider. test/touch.py has the touches that need a coasting page.
import random
import test_tabs { BrowserTab, css, wait }
import ./page {
  QuietSpeaker, drawn_tilt, heard, open_phone, playing, press_call, readings, score,
  shaping_sliders, sliders,
}
import ./point { Point }
import ./speaker { Speaker }

with test_tabs, Speaker = QuietSpeaker {}

// Scrolls until the target is just under the potter's box.
fn bring_up(tab: BrowserTab, target: Str) {
  tab.scroll_by(css(".potter"), 0.0, tab.bounding_box(target).y - 500.0)
}

fn is_bubbles_playing_untouched(tab: BrowserTab) -> Bool {
  readings(tab) == ["1,000 ml", "18 mm wide", "6 ml, near 980 Hz", "plugged"]
    and playing(tab) == ["Bubbles"]
    and score(tab) == "0 of 6 found"
}

test "a swipe up from each slider scrolls the page, and leaves a borrowed jar playing" {
  set_time_limit(120s)
  tab = open_phone(390, 844)
  press_call(tab, "Bubbles")
  always(
    () => is_bubbles_playing_untouched(tab),
    () => for slider in sliders {
      bring_up(tab, slider)
      track = tab.bounding_box(slider)
      tab.finger_down(slider, 0.55 * track.width, 10.0)
      tab.finger_move(slider, 0.55 * track.width, -80.0)
      tab.finger_up()
      expect tab.bounding_box(slider).y < track.y - 50.0
      wait(1s)
    },
  )

  expect heard(tab).has("Bubbles")
}

test "a tap sets a slider, and a sideways drag moves one before the finger lifts" {
  set_time_limit(120s)
  tab = open_phone(390, 844)
  bring_up(tab, "Tilt")
  width = tab.bounding_box("Tube").width
  tab.finger_down("Whistle cavity", width - 3.0, 10.0)
  tab.finger_up()
  expect readings(tab)[2] == "14 ml, near 641 Hz"

  tab.finger_down("Tube", 0.71 * width, 10.0)
  tab.finger_move("Tube", 2.0, 10.0)
  expect readings(tab)[1] == "6 mm wide" and tab.value("Tube") == "6"
  tab.finger_up()

  tilt_width = tab.bounding_box("Tilt").width
  tab.finger_down("Tilt", tilt_width / 2.0, 10.0)
  tab.finger_move("Tilt", tilt_width - 2.0, 10.0)
  wait(2s)
  expect drawn_tilt(tab) == 35.0
  tab.finger_up()
  expect sliders.map(slider => tab.value(slider)) == ["35", "450", "6", "14", "0"]
}

// A steep swipe is sure to scroll, and a flat one to slide. The browser decides those in between.
test "a swipe at any angle, from any slider, either scrolls the page or moves that slider" {
  set_time_limit(120s)
  tab = open_phone(390, 844)
  expect tab.count(css("[type=range]")) == sliders.size
  slider = each(sliders)
  var rng = random.new(slider.size)
  for angle in [0, 15, 35, 44, 45, 46, 60, 90, 120, 135, 150, 180, 215, 225, 270, 315, 340] {
    press_call(tab, "Bubbles")
    bring_up(tab, slider)
    track = tab.bounding_box(slider)
    from = Point { x: track.width * (0.25 + 0.2 * rng.float()), y: 4.0 + 12.0 * rng.float() }
    to = from + Point.toward(F64(angle), 60.0)
    tab.finger_down(slider, from.x, from.y)
    expect is_bubbles_playing_untouched(tab) and settings(tab) == ["1000", "18", "6", "0"]
    tab.finger_move(slider, to.x, to.y)
    is_untouched = is_bubbles_playing_untouched(tab)
    tab.finger_up()
    has_scrolled = tab.bounding_box(slider) != track

    // At an exact diagonal, Chromium's rounding may leave it neither scrolling nor sliding.
    if has_scrolled or angle % 90 != 45 {
      expect (angle, is_untouched, is_bubbles_playing_untouched(tab))
        == (angle, has_scrolled, has_scrolled)
    }

    if has_scrolled { expect settings(tab) == ["1000", "18", "6", "0"] }
    if angle % 90 == 0 { expect has_scrolled == (angle % 180 == 0) }
    tab.click("Start again")
  }
}

test "a touch that turns a corner goes on as it began" {
  set_time_limit(120s)
  tab = open_phone(390, 844)
  bring_up(tab, "Water")
  track = tab.bounding_box("Water")
  is_up_first = each(true, false)
  tab.finger_down("Water", 200.0, 10.0)
  if is_up_first {
    tab.finger_move("Water", 200.0, -30.0)
  } else {
    tab.finger_move("Water", 240.0, 10.0)
  }

  tab.finger_move("Water", track.width, if is_up_first { 10.0 } else { -150.0 })
  tab.finger_up()
  expect (tab.bounding_box("Water") != track) == is_up_first
  expect tab.value("Water") == (if is_up_first { "450" } else { "1200" })

  // The keys have the slider again, once the finger has gone.
  tab.press_in("Water", "home")
  expect readings(tab)[0] == "0 ml"
}

test "a second finger taps a slider while the first keeps hold of the jar" {
  set_time_limit(120s)
  tab = open_phone(390, 844)
  tab.finger_down(css(".stage"), -100.0, -100.0)
  tab.finger_move(css(".stage"), -128.2, -59.8)
  tab.finger_down("Tube", 3.0, 10.0, finger: 2)
  tab.finger_up(finger: 2)
  wait(2s)
  expect tab.value("Tube") == "6" and drawn_tilt(tab).round() == -20.0
}

fn settings(tab: BrowserTab) -> List<Text> { shaping_sliders.map(slider => tab.value(slider)) }
