// Every way to rock the jar: a drag, the arrow keys, the Tilt slider and "Rock it for me".
import test_tabs { BrowserTab, css, open_blank_tab, open_tab, wait }
import ./page { QuietSpeaker, drawn_tilt, press_call, sliders }
import ./speaker { Speaker }

with test_tabs, Speaker = QuietSpeaker {}

// Its points are millimetres from the pivot. Each drag below goes from 45° to 65° off the vertical.
const stage = css(".stage")

// Waits for the jar to finish its swing, and gives its tilt to the nearest degree.
fn settled_tilt(tab: BrowserTab) -> F64 {
  wait(1100ms)
  drawn_tilt(tab).round()
}

test "the jar follows a drag, and swings back when it's let go" {
  tab = open_tab("/")
  tab.point_at(stage, 100.0, -100.0)
  tab.pointer_down()
  tab.point_at(stage, 128.2, -59.8)
  expect settled_tilt(tab) == 20.0
  tab.pointer_up()
  tab.point_at(stage, 100.0, -100.0)
  expect settled_tilt(tab) == 0.0
}

test "a touch that's interrupted lets go of the jar" {
  tab = open_blank_tab()
  tab.add_touch_screen()
  tab.visit("/")
  tab.finger_down(stage, -100.0, -100.0)
  tab.finger_move(stage, -128.2, -59.8)
  expect settled_tilt(tab) == -20.0
  tab.cancel_touch()
  expect settled_tilt(tab) == 0.0
}

test "the later of two held arrows wins, until it's let go" {
  tab = open_tab("/")
  tab.key_down("right")
  expect settled_tilt(tab) == 35.0
  tab.key_down("left")
  expect settled_tilt(tab) == -35.0
  tab.key_up("left")
  expect settled_tilt(tab) == 35.0
  tab.key_up("right")
  expect settled_tilt(tab) == 0.0
}

test "leaving the page lets go of a held arrow" {
  tab = open_tab("/")
  tab.key_down("right")
  expect settled_tilt(tab) == 35.0
  tab.hide()
  tab.show()
  expect settled_tilt(tab) == 0.0
}

test "the slider props the jar where it's left, and its arrow keys move it by a degree" {
  tab = open_tab("/")
  tab.type("Tilt", "-12")
  tab.press_in("Tilt", "left")
  expect settled_tilt(tab) == -13.0
  expect tab.attribute("Tilt", "aria-valuetext") == "13° toward the spout"
}

test "the jar rocks itself both ways, until it's stopped or someone takes it" {
  tab = open_tab("/")
  tab.click("Rock it for me")
  expect settled_tilt(tab) == 32.0
  wait(1500ms)
  expect settled_tilt(tab) == -32.0
  tab.click("Stop rocking")
  expect settled_tilt(tab) == 0.0

  tab.click("Rock it for me")
  tab.press("left")
  expect tab.is_visible("Rock it for me") and settled_tilt(tab) == 0.0
}

test "the arrows rock the jar after a slider has been set with the mouse" {
  tab = open_tab("/")
  tab.point_at("Tube", 20.0, 8.0)
  tab.pointer_down()
  tab.pointer_up()
  bore = tab.value("Tube")
  tab.key_down("right")
  expect settled_tilt(tab) == 35.0 and tab.value("Tube") == bore and bore != "19"
}

test "a drag takes the jar from the slider, and leaves it level" {
  tab = open_tab("/")
  tab.type("Tilt", "-10")
  expect settled_tilt(tab) == -10.0
  tab.point_at(stage, 100.0, -100.0)
  tab.pointer_down()
  tab.point_at(stage, 128.2, -59.8)
  expect settled_tilt(tab) == 10.0
  tab.pointer_up()
  expect settled_tilt(tab) == 0.0 and tab.value("Tilt") == "0"
}

test "an arrow with Alt is left to the browser" {
  tab = open_tab("/")
  tab.key_down("alt")
  tab.key_down("right")
  expect settled_tilt(tab) == 0.0
}

test "an arrow that's rocking the jar doesn't run away with a slider that the mouse takes" {
  tab = open_tab("/")
  tab.key_down("right")
  tab.point_at("Tube", 20.0, 8.0)
  tab.pointer_down()
  bore = tab.value("Tube")
  for _ in 0..5 { tab.key_repeat("right") }
  tab.pointer_up()
  expect tab.value("Tube") == bore and bore != "19"
  expect settled_tilt(tab) == 35.0
}

test "a held arrow stays with whichever had it first, the jar or a slider" {
  set_time_limit(120s)
  tab = open_tab("/")
  tab.set_frame_rate(4)
  press_call(tab, "Duet")
  (slider, arrow, is_on_slider) = (each(sliders), each("left", "right"), each(true, false))
  if is_on_slider { tab.focus(slider) }
  tab.key_down(arrow)

  // Even if another hand takes the jar meanwhile, the key doesn't change sides.
  if each(true, false) { tab.type("Tilt", "10") }
  tab.type(slider, if slider == "Water" { "300" } else if slider == "Tube" { "12" } else { "3" })
  tab.focus(slider)
  before = tab.value(slider)
  tab.key_repeat(arrow)
  expect (tab.value(slider) != before) == is_on_slider
}
