// What has to be in view at once on an upright phone.
import test_tabs { BrowserTab, becomes_true, css, wait }
import ./page {
  QuietSpeaker, below_case, is_within, on_screen, open_phone, search_for, shape_jar, spout_is_full,
  too_slow,
}
import ./speaker { Speaker }

with test_tabs, Speaker = QuietSpeaker {}

// Whether the message can be read whole, in the case or out of it, and lies over nothing else.
fn shows_message(tab: BrowserTab, height: Int) -> Bool {
  others = tab.bounding_boxes(css(".stage, .potter, .caption label"))
  tab.bounding_boxes(css("p", text: spout_is_full)).any(box => {
    is_whole = box.width > 100.0 and box.y >= 0.0 and box.y + box.height <= F64(height)
    is_whole and not others.any(other => other.overlaps(box))
  })
}

fn scroll_to_foot(tab: BrowserTab, target: Str, height: Int) {
  box = tab.bounding_box(target)
  tab.scroll_by(css(".potter"), 0.0, (box.y + box.height - F64(height)).ceil())
}

fn stall_a_pour(tab: BrowserTab) {
  tab.type("Tilt", "-35")
  wait(8s)
  tab.type("Water", "1200")
  wait(6s)
}

test "a stalled pour's reason is in view with the Water slider, and nothing contradicts it" {
  set_time_limit(120s)
  (width, height) = each((390, 844), (360, 640))
  tab = open_phone(width, height)
  is_searching = each(false, true)
  if is_searching { search_for(tab, "Bubbles") }
  scroll_to_foot(tab, "Water", height)
  stall_a_pour(tab)
  expect tab.texts(css(".total dd")) == ["771 ml"]
    and is_within(tab, "Water", below_case(tab, height))
  expect shows_message(tab, height) and not tab.is_visible(too_slow)
  expect is_within(tab, css(".case .step"), on_screen(height)) == is_searching
  tab.type("Tilt", "0")
  expect becomes_true(8s, () => not tab.is_visible(spout_is_full))
  expect tab.texts(css(".total dd")) == ["1,200 ml"]
}

// From the smallest that's promised, through folding phones, to the widest page of one column.
const screens = [
  (360, 640), (375, 667), (390, 664), (390, 844), (430, 932), (576, 640), (600, 960), (673, 841),
  (896, 900),
]

test "on any upright screen, however it's scrolled, the message shows with the controls that pour" {
  set_time_limit(120s)
  (width, height) = each(screens)
  tab = open_phone(width, height)
  parts = css("main, button, input, .stage, .potter")
  before = tab.bounding_boxes(parts)
  stall_a_pour(tab)
  tab.scroll_by(css(".potter"), 0.0, -9000.0)
  expect tab.bounding_boxes(parts) == before and not tab.is_visible(too_slow)

  var places = 0
  for _ in 0..20 {
    if ["Water", "Pour the spill back"].any(
      control => is_within(tab, control, below_case(tab, height))
    ) {
      expect shows_message(tab, height)
      places += 1
    }

    tab.scroll_by(css("main"), 0.0, 40.0)
  }

  expect places >= 2
}

// The jar and the step are in view, and so is the one control that's marked for it.
fn expect_step_in_view(tab: BrowserTab, height: Int, control: Str) {
  wait(300ms)
  asked = css(".asked")
  expect tab.count(asked) == 1
  expect tab.has_text(css(".step"), control) and tab.has_text(asked, control)
  expect is_within(tab, css(".case .stage"), on_screen(height))
  expect is_within(tab, css(".case .step"), on_screen(height))
  expect (control, is_within(tab, asked, below_case(tab, height))) == (control, true)
}

test "on a short phone, each step brings its control into view, but not from under a finger" {
  set_time_limit(120s)
  (width, height) = each((390, 664), (375, 667), (360, 640))
  tab = open_phone(width, height)
  tab.tap("Help me find it: Duet")
  expect_step_in_view(tab, height, "Second whistle")
  expect is_within(tab, css(".mark"), below_case(tab, height))

  track = tab.bounding_box("Second whistle")
  tab.finger_down("Second whistle", 8.0, 10.0)
  tab.finger_move("Second whistle", track.width / 2.0, 10.0)
  wait(1s)
  expect tab.value("Second whistle") == "3" and tab.bounding_box("Second whistle") == track
  tab.finger_up()
  expect_step_in_view(tab, height, "Rock it for me")

  tab.click("Start again")
  shape_jar(tab, [1200, 24, 14, 6])
  tab.type("Tilt", "35")
  wait(1m)
  tab.tap("Help me find it: Bubbles")
  expect_step_in_view(tab, height, "Pour the spill back")
}

test "on any upright screen, every kind of step shows with its control, wherever the page was" {
  set_time_limit(120s)
  (width, height) = each(screens)
  tab = open_phone(width, height)
  tab.type("Water", "0")
  tab.type("Tube", "6")
  tab.type("Whistle cavity", "14")
  tab.tap("Help me find it: Run of chirps")
  for (slider, setting) in [("Water", "450"), ("Tube", "20"), ("Whistle cavity", "2")] {
    expect_step_in_view(tab, height, slider)
    tab.type(slider, setting)
  }

  expect_step_in_view(tab, height, "Rock it for me")
  tab.tap("Help me find it: Duet")
  expect_step_in_view(tab, height, "Second whistle")

  // This step comes by itself as the jar spills, while the visitor is looking somewhere else.
  tab.type("Water", "1100")
  tab.type("Tube", "9")
  wait(6s)
  tab.tap("Help me find it: Bubbles")
  tab.type("Tilt", "-35")
  tab.scroll_by(css(".potter"), 0.0, if width % 2 == 0 { -9000.0 } else { 9000.0 })
  expect becomes_true(20s, () => tab.has_text(css(".step"), "Pour the spill back"))
  expect_step_in_view(tab, height, "Pour the spill back")
  tab.tap("Pour the spill back")
  expect_step_in_view(tab, height, "Rock it for me")

  // A step that stays the same leaves the visitor free to scroll away.
  tab.scroll_by(css(".potter"), 0.0, 9000.0)
  tab.finger_down(css(".score"), 5.0, 5.0)
  place = tab.bounding_box("Tilt")
  tab.finger_up()
  wait(1s)
  expect tab.bounding_box("Tilt") == place
    and not is_within(tab, "Rock it for me", below_case(tab, height))
}

type Holder = mouse | key | two_fingers

test "a new step waits for whatever is holding a slider" {
  set_time_limit(120s)
  tab = open_phone(360, 640)
  tab.tap("Help me find it: Duet")
  expect_step_in_view(tab, 640, "Second whistle")
  track = tab.bounding_box("Second whistle")
  holder = each(Holder.all)
  match holder {
    :mouse => {
      tab.point_at("Second whistle", 100.0, 10.0)
      tab.pointer_down()
    }
    :key => {
      tab.focus("Second whistle")
      tab.key_down("right")
    }
    :two_fingers => {
      tab.finger_down("Second whistle", 8.0, 10.0)
      tab.finger_move("Second whistle", 100.0, 10.0)
      tab.finger_down(css(".reading", text: "19 mm wide"), 5.0, 5.0, finger: 2)
      tab.finger_up(finger: 2)
    }
  }

  wait(1s)
  expect tab.has_text(css(".step"), "Rock it!") and tab.bounding_box("Second whistle") == track
  match holder {
    :mouse => tab.pointer_up()
    :key => tab.key_up("right")
    :two_fingers => tab.finger_up()
  }

  expect_step_in_view(tab, 640, "Rock it for me")
}
