// Where a search scrolls the page to, and when it keeps still.
import test_tabs { BrowserTab, becomes_true, css, wait }
import ./page {
  QuietSpeaker, Strip, below_case, follow_to_rocking, is_within, named_controls, on_screen,
  open_page, open_phone, search_for, shape_jar, step, titles, upright_screens,
}
import ./speaker { Speaker }

with test_tabs, Speaker = QuietSpeaker {}

test "on a phone, a search shows the jar, the step and every control that a step can name" {
  set_time_limit(120s)
  tab = open_page()
  tab.resize(390, 844)
  for title in titles {
    tab.click("Start again")
    search_for(tab, title)
    for _ in 0..2 {
      case = tab.bounding_box(css(".case"))
      expect is_within(tab, css(".stage, .step"), Strip { top: 0.0, bottom: case.y + case.height })
      expect is_within(tab, css(named_controls), Strip { top: case.y + case.height, bottom: 844.0 })
      _ = follow_to_rocking(tab)
    }
  }
}

// The jar and the step are in view, and so is the one control that's marked for it.
fn expect_step_in_view(tab: BrowserTab, height: Int, control: Str) {
  wait(300ms)
  asked = css(".asked")
  expect tab.count(asked) == 1
  expect tab.has_text(css(".step"), control) and tab.has_text(asked, control)
  expect is_within(tab, css(".case .stage"), on_screen(height))
  expect is_within(tab, css(".case .step"), on_screen(height))
  expect (control, is_within(tab, asked, below_case(tab, height))) == (control, true)
}

test "on a short phone, each step brings its control into view, but not from under a finger" {
  set_time_limit(120s)
  (width, height) = each((390, 664), (375, 667), (360, 640))
  tab = open_phone(width, height)
  tab.tap("Help me find it: Duet")
  expect_step_in_view(tab, height, "Second whistle")
  expect is_within(tab, css(".mark"), below_case(tab, height))

  track = tab.bounding_box("Second whistle")
  tab.finger_down("Second whistle", 8.0, 10.0)
  tab.finger_move("Second whistle", track.width / 2.0, 10.0)
  wait(1s)
  expect tab.value("Second whistle") == "3" and tab.bounding_box("Second whistle") == track
  tab.finger_up()
  expect_step_in_view(tab, height, "Rock it for me")

  tab.click("Start again")
  shape_jar(tab, [1200, 24, 14, 6])
  tab.type("Tilt", "35")
  wait(1m)
  tab.tap("Help me find it: Bubbles")
  expect_step_in_view(tab, height, "Pour the spill back")
}

test "on any upright screen, every kind of step shows with its control, wherever the page was" {
  set_time_limit(120s)
  (width, height) = each(upright_screens)
  tab = open_phone(width, height)
  tab.type("Water", "0")
  tab.type("Tube", "6")
  tab.type("Whistle cavity", "14")
  tab.tap("Help me find it: Run of chirps")
  for (slider, setting) in [("Water", "450"), ("Tube", "20"), ("Whistle cavity", "2")] {
    expect_step_in_view(tab, height, slider)
    tab.type(slider, setting)
  }

  expect_step_in_view(tab, height, "Rock it for me")
  tab.tap("Help me find it: Duet")
  expect_step_in_view(tab, height, "Second whistle")

  // This step comes by itself as the jar spills, while the visitor is looking somewhere else.
  tab.type("Water", "1100")
  tab.type("Tube", "9")
  wait(6s)
  tab.tap("Help me find it: Bubbles")
  tab.type("Tilt", "-35")
  tab.scroll_by(css(".potter"), 0.0, if width % 2 == 0 { -9000.0 } else { 9000.0 })
  expect becomes_true(20s, () => tab.has_text(css(".step"), "Pour the spill back"))
  expect_step_in_view(tab, height, "Pour the spill back")
  tab.tap("Pour the spill back")
  expect_step_in_view(tab, height, "Rock it for me")

  // A step that stays the same leaves the visitor free to scroll away.
  tab.scroll_by(css(".potter"), 0.0, 9000.0)
  tab.finger_down(css(".score"), 5.0, 5.0)
  place = tab.bounding_box("Tilt")
  tab.finger_up()
  wait(1s)
  expect tab.bounding_box("Tilt") == place
    and not is_within(tab, "Rock it for me", below_case(tab, height))
}

type Holder = mouse | key | two_fingers

test "a new step waits for whatever is holding a slider" {
  set_time_limit(120s)
  tab = open_phone(360, 640)
  tab.tap("Help me find it: Duet")
  expect_step_in_view(tab, 640, "Second whistle")
  track = tab.bounding_box("Second whistle")
  holder = each(Holder.all)
  match holder {
    :mouse => {
      tab.point_at("Second whistle", 100.0, 10.0)
      tab.pointer_down()
    }
    :key => {
      tab.focus("Second whistle")
      tab.key_down("right")
    }
    :two_fingers => {
      tab.finger_down("Second whistle", 8.0, 10.0)
      tab.finger_move("Second whistle", 100.0, 10.0)
      tab.finger_down(css(".reading", text: "19 mm wide"), 5.0, 5.0, finger: 2)
      tab.finger_up(finger: 2)
    }
  }

  wait(1s)
  expect tab.has_text(css(".step"), "Rock it!") and tab.bounding_box("Second whistle") == track
  match holder {
    :mouse => tab.pointer_up()
    :key => tab.key_up("right")
    :two_fingers => tab.finger_up()
  }

  expect_step_in_view(tab, 640, "Rock it for me")
}

test "a key that's still down as the visitor leaves the window holds the page no longer" {
  set_time_limit(120s)
  tab = open_phone(360, 640)
  tab.tap("Help me find it: Duet")
  expect_step_in_view(tab, 640, "Second whistle")
  track = tab.bounding_box("Second whistle")
  tab.focus("Second whistle")
  tab.key_down("right")
  wait(1s)
  expect tab.value("Second whistle") == "1" and step(tab).starts_with("Rock it!")
  expect tab.bounding_box("Second whistle") == track
  expect not is_within(tab, "Rock it for me", below_case(tab, 640))
  tab.hide()
  tab.show()
  expect_step_in_view(tab, 640, "Rock it for me")
}

// The slider has to have the focus. `tab.type` won't do, since it scrolls the page by itself.
fn open_second_whistle(tab: BrowserTab) {
  for _ in 0..3 { tab.press("right") }
  expect tab.value("Second whistle") == "3"
}

test "a new step scrolls an upright tablet, as it does a phone" {
  set_time_limit(120s)
  tab = open_page()
  tab.resize(768, 1024)
  search_for(tab, "Duet")
  wait(1s)
  tab.focus("Second whistle")
  tab.scroll_by(css(".potter"), 0.0, 9000.0)
  expect not is_within(tab, "Rock it for me", below_case(tab, 1024))
  open_second_whistle(tab)
  expect_step_in_view(tab, 1024, "Rock it for me")
}

test "a new step doesn't scroll a wide screen, even if its control is out of view" {
  set_time_limit(120s)
  tab = open_page()
  tab.resize(1000, 500)
  search_for(tab, "Duet")
  wait(1s)
  tab.focus("Second whistle")
  tab.scroll_by(css(".potter"), 0.0, -9000.0)
  top = tab.bounding_box(css("main"))
  expect top.y == 0.0 and not is_within(tab, "Rock it for me", on_screen(500))
  open_second_whistle(tab)
  wait(1s)
  expect step(tab).starts_with("Rock it!") and tab.bounding_box(css("main")) == top
}
