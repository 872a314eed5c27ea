// Playing a call, whose jar it is, and which calls are then marked as heard or found.
import test_tabs { becomes_true, css, open_tab, role, wait }
import ./page {
  QuietSpeaker, drawn_tilt, found, heard, open_page, playing, press_call, readings, score,
  search_for,
}
import ./speaker { Speaker }

with test_tabs, Speaker = QuietSpeaker {}

test "choosing a call reshapes the jar and rocks it, and it's marked as heard but doesn't score" {
  tab = open_tab("/")
  tab.set_frame_rate(12)
  expect score(tab) == "0 of 6 found"
  press_call(tab, "Long sigh")
  expect readings(tab) == ["560 ml", "9 mm wide", "12 ml, near 693 Hz", "plugged"]
  expect playing(tab) == ["Long sigh"] and tab.is_visible("Stop rocking")
  wait(2s)
  expect heard(tab) == []
  wait(2s)
  expect heard(tab) == ["Long sigh"] and score(tab) == "0 of 6 found"
  expect tab.texts(role(:status)) == ["Heard: Long sigh"]
}

test "a call that's made by hand is found, and counts once" {
  tab = open_tab("/")
  tab.set_frame_rate(12)
  for side in ["right", "left", "right"] {
    tab.key_down(side)
    wait(3s)
    tab.key_up(side)
  }

  expect found(tab) == ["Run of chirps", "Drawn breath"] and heard(tab) == []
  expect score(tab) == "2 of 6 found"
  expect tab.texts(role(:status)) == ["Found: Run of chirps"]
}

test "a call counts while the page is muted" {
  tab = open_tab("/")
  tab.set_frame_rate(12)
  tab.click("Mute")
  press_call(tab, "Long sigh")
  wait(4s)
  expect heard(tab) == ["Long sigh"] and tab.is_visible("Unmute")
}

test "choosing a call again stops it, and reshaping the jar makes it the visitor's own" {
  tab = open_tab("/")
  press_call(tab, "Warble")
  wait(500ms)
  press_call(tab, "Warble")
  wait(1500ms)
  expect playing(tab) == [] and drawn_tilt(tab).abs() < 0.1
  press_call(tab, "Warble")
  tab.type("Tube", "20")
  expect playing(tab) == [] and tab.is_visible("Stop rocking")
}

test "another call starts with fresh water and an empty basin" {
  tab = open_tab("/")
  tab.set_frame_rate(12)
  press_call(tab, "Bubbles")
  expect becomes_true(8s, () => tab.is_enabled("Pour the spill back"))
  press_call(tab, "Duet")
  expect tab.texts(css(".sum dd")) == ["267", "5", "268", "0", "540 ml"]
}

test "a found call stays found when it's played, and a heard one can be found later" {
  tab = open_tab("/")
  tab.set_frame_rate(12)
  tab.click("Rock it for me")
  wait(2s)
  press_call(tab, "Run of chirps")
  wait(5s)
  expect found(tab) == ["Run of chirps"] and heard(tab) == ["Drawn breath"]
  expect tab.texts(css(".tick")) == ["found", "heard"]
  tab.type("Tube", "19")
  wait(6s)
  expect found(tab) == ["Run of chirps", "Drawn breath"] and heard(tab) == []
}

test "a jar stays borrowed after its call stops, however it's then rocked" {
  tab = open_tab("/")
  tab.set_frame_rate(12)
  press_call(tab, "Run of chirps")
  press_call(tab, "Run of chirps")
  match each("button", "key", "slider") {
    "button" => tab.click("Rock it for me")
    "key" => tab.key_down("right")
    else => tab.type("Tilt", "35")
  }

  wait(3s)
  expect heard(tab) == ["Run of chirps"] and found(tab) == []
}

test "a dragged jar stays borrowed, so its call doesn't score and a search gives it back" {
  set_time_limit(120s)
  tab = open_page()
  opening_readings = readings(tab)
  for _ in 0..2 { press_call(tab, "Run of chirps") }
  wait(2s)
  tab.point_at(css(".stage"), 100.0, -100.0)
  tab.pointer_down()
  tab.point_at(css(".stage"), 140.0, 0.0)
  wait(3s)
  expect drawn_tilt(tab) == 35.0
  expect heard(tab) == ["Run of chirps"] and score(tab) == "0 of 6 found"
  tab.pointer_up()
  expect readings(tab) != opening_readings
  search_for(tab, "Duet")
  expect readings(tab) == opening_readings
}

test "a sigh that a borrowed jar began is found only after three seconds on the visitor's own" {
  tab = open_tab("/")
  tab.set_frame_rate(20)
  press_call(tab, "Long sigh")
  wait(2500ms)
  tab.type("Second whistle", "1")
  always(() => tab.count(css("#whistle.singing")) == 1 and found(tab) == [], () => wait(2900ms))
  expect heard(tab) == []
  wait(200ms)
  expect found(tab) == ["Long sigh"] and score(tab) == "1 of 6 found"
}

test "reshaping the visitor's own jar doesn't interrupt a call" {
  tab = open_tab("/")
  tab.set_frame_rate(20)
  tab.type("Tube", "10")
  tab.type("Whistle cavity", "12")
  tab.type("Tilt", "35")
  wait(2500ms)
  tab.type("Second whistle", "1")
  wait(1s)
  expect found(tab) == ["Long sigh"]
}
