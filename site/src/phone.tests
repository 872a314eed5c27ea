// What has to be in view at once on an upright phone.
import test_tabs { BrowserTab, becomes_true, css, wait }
import ./page { QuietSpeaker, open_phone }
import ./speaker { Speaker }

with test_tabs, Speaker = QuietSpeaker {}

const spout_is_full = "The spout is full. Tip the jar toward the bird to make room."
const too_slow = "The air is too slow to sing. Try a steeper tip, a wider tube or a larger cavity."

// Whether the whole of something in the jar's case is on the screen.
fn is_in_case_and_view(tab: BrowserTab, selector: Str, height: Int) -> Bool {
  tab.count(css(".case {selector}")) > 0
    and tab.bounding_boxes(css(".case {selector}"))
      .all(box => { box.y >= -0.5 and box.y + box.height <= F64(height) })
}

// Whether the whole of a control is on the screen, and not under the jar's case.
fn is_in_view(tab: BrowserTab, target: Str, height: Int) -> Bool {
  (box, case) = (tab.bounding_box(target), tab.bounding_box(css(".case")))
  box.y >= max(case.y + case.height, 0.0) and box.y + box.height <= F64(height) + 0.5
}

// Whether the message can be read whole, in the case or out of it, and lies over nothing else.
fn shows_message(tab: BrowserTab, height: Int) -> Bool {
  others = tab.bounding_boxes(css(".stage, .potter, .caption label"))
  tab.bounding_boxes(css("p", text: spout_is_full)).any(box => {
    is_whole = box.width > 100.0 and box.y >= 0.0 and box.y + box.height <= F64(height)
    is_whole and not others.any(other => other.overlaps(box))
  })
}

fn scroll_to_foot(tab: BrowserTab, target: Str, height: Int) {
  box = tab.bounding_box(target)
  tab.scroll_by(css(".potter"), 0.0, (box.y + box.height - F64(height)).ceil())
}

fn stall_a_pour(tab: BrowserTab) {
  tab.type("Tilt", "-35")
  wait(8s)
  tab.type("Water", "1200")
  wait(6s)
}

test "a stalled pour's reason is in view with the Water slider, and nothing contradicts it" {
  set_time_limit(120s)
  (width, height) = each((390, 844), (360, 640))
  tab = open_phone(width, height)
  is_searching = each(false, true)
  if is_searching { tab.click("Help me find it: Bubbles") }
  scroll_to_foot(tab, "Water", height)
  stall_a_pour(tab)
  expect tab.texts(css(".total dd")) == ["771 ml"] and is_in_view(tab, "Water", height)
  expect shows_message(tab, height) and not tab.is_visible(too_slow)
  expect is_in_case_and_view(tab, ".step", height) == is_searching
  tab.type("Tilt", "0")
  expect becomes_true(8s, () => not tab.is_visible(spout_is_full))
  expect tab.texts(css(".total dd")) == ["1,200 ml"]
}

// From the smallest that's promised, through folding phones, to the widest page of one column.
const screens = [
  (360, 640), (375, 667), (390, 664), (390, 844), (430, 932), (576, 640), (600, 960), (673, 841),
  (896, 900),
]

test "on any upright screen, however it's scrolled, the message shows with the controls that pour" {
  set_time_limit(120s)
  (width, height) = each(screens)
  tab = open_phone(width, height)
  parts = css("main, button, input, .stage, .potter")
  before = tab.bounding_boxes(parts)
  stall_a_pour(tab)
  tab.scroll_by(css(".potter"), 0.0, -9000.0)
  expect tab.bounding_boxes(parts) == before and not tab.is_visible(too_slow)

  var places = 0
  for _ in 0..20 {
    if ["Water", "Pour the spill back"].any(control => is_in_view(tab, control, height)) {
      expect shows_message(tab, height)
      places += 1
    }

    tab.scroll_by(css("main"), 0.0, 40.0)
  }

  expect places >= 2
}

// The jar and the step are in view, and so is the one control that's marked for it.
fn expect_step_in_view(tab: BrowserTab, height: Int, control: Str) {
  wait(300ms)
  asked = css(".asked")
  expect tab.has_text(css(".step"), control) and tab.has_text(asked, control)
  expect is_in_case_and_view(tab, ".stage", height) and is_in_case_and_view(tab, ".step", height)
  expect (control, is_in_view(tab, asked, height)) == (control, true)
}

fn spill_a_full_jar(tab: BrowserTab) {
  tab.type("Water", "1200")
  tab.type("Tube", "24")
  tab.type("Whistle cavity", "14")
  tab.type("Second whistle", "6")
  tab.type("Tilt", "35")
  wait(1m)
}

test "on a short phone, each step brings its control into view, but not from under a finger" {
  set_time_limit(120s)
  (width, height) = each((390, 664), (375, 667), (360, 640))
  tab = open_phone(width, height)
  tab.tap("Help me find it: Duet")
  expect_step_in_view(tab, height, "Second whistle")
  expect is_in_view(tab, css(".mark"), height)

  track = tab.bounding_box("Second whistle")
  tab.finger_down("Second whistle", 8.0, 10.0)
  tab.finger_move("Second whistle", track.width / 2.0, 10.0)
  wait(1s)
  expect tab.value("Second whistle") == "3" and tab.bounding_box("Second whistle") == track
  tab.finger_up()
  expect_step_in_view(tab, height, "Rock it for me")

  tab.click("Start again")
  spill_a_full_jar(tab)
  tab.tap("Help me find it: Bubbles")
  expect_step_in_view(tab, height, "Pour the spill back")
}

test "on any upright screen, every kind of step shows with its control, wherever the page was" {
  set_time_limit(120s)
  (width, height) = each(screens)
  tab = open_phone(width, height)
  tab.type("Water", "0")
  tab.type("Tube", "6")
  tab.type("Whistle cavity", "14")
  tab.tap("Help me find it: Run of chirps")
  for (slider, setting) in [("Water", "450"), ("Tube", "20"), ("Whistle cavity", "2")] {
    expect_step_in_view(tab, height, slider)
    tab.type(slider, setting)
  }

  expect_step_in_view(tab, height, "Rock it for me")
  tab.tap("Help me find it: Duet")
  expect_step_in_view(tab, height, "Second whistle")

  // This step comes by itself as the jar spills, while the visitor is looking somewhere else.
  tab.type("Water", "1100")
  tab.type("Tube", "9")
  wait(6s)
  tab.tap("Help me find it: Bubbles")
  tab.type("Tilt", "-35")
  tab.scroll_by(css(".potter"), 0.0, if width % 2 == 0 { -9000.0 } else { 9000.0 })
  expect becomes_true(20s, () => tab.has_text(css(".step"), "Pour the spill back"))
  expect_step_in_view(tab, height, "Pour the spill back")
  tab.tap("Pour the spill back")
  expect_step_in_view(tab, height, "Rock it for me")

  // A step that stays the same leaves the visitor free to scroll away.
  tab.scroll_by(css(".potter"), 0.0, 9000.0)
  tab.finger_down(css(".score"), 5.0, 5.0)
  place = tab.bounding_box("Tilt")
  tab.finger_up()
  wait(1s)
  expect tab.bounding_box("Tilt") == place and not is_in_view(tab, "Rock it for me", height)
}

type Holder = mouse | key | two_fingers

test "a new step waits for whatever is holding a slider" {
  set_time_limit(120s)
  tab = open_phone(360, 640)
  tab.tap("Help me find it: Duet")
  expect_step_in_view(tab, 640, "Second whistle")
  track = tab.bounding_box("Second whistle")
  holder = each(Holder.all)
  match holder {
    :mouse => {
      tab.point_at("Second whistle", 100.0, 10.0)
      tab.pointer_down()
    }
    :key => {
      tab.focus("Second whistle")
      tab.key_down("right")
    }
    :two_fingers => {
      tab.finger_down("Second whistle", 8.0, 10.0)
      tab.finger_move("Second whistle", 100.0, 10.0)
      tab.finger_down(css(".reading", text: "19 mm wide"), 5.0, 5.0, finger: 2)
      tab.finger_up(finger: 2)
    }
  }

  wait(1s)
  expect tab.has_text(css(".step"), "Rock it!") and tab.bounding_box("Second whistle") == track
  match holder {
    :mouse => tab.pointer_up()
    :key => tab.key_up("right")
    :two_fingers => tab.finger_up()
  }

  expect_step_in_view(tab, 640, "Rock it for me")
}
