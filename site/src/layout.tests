// What fits, what stays put and what is in view, on screens from a phone to a tall kiosk.
// usher.tests checks where a search scrolls to.
import test_tabs { BrowserTab, becomes_true, css, open_tab, wait }
import ./page {
  QuietSpeaker, Strip, below_case, is_within, named_controls, on_screen, open_page, open_phone,
  praise, search_for, shape_jar, spout_is_full, too_slow, upright_screens,
}
import ./speaker { Speaker }

with test_tabs, Speaker = QuietSpeaker {}

test "the page fits a small phone, and a laptop shows all of it at once" {
  tab = open_tab("/")
  tab.resize(340, 700)
  expect not tab.overflows_horizontally(css("html"))
  tab.resize(1280, 800)
  expect tab.bounding_box(css("main")).height <= 800.0
}

test "a tall screen spreads the jar across its width, and fills the rest with the controls" {
  set_time_limit(120s)
  tab = open_page()
  tab.resize(1080, 1920)
  stage = tab.bounding_box(css(".stage"))
  expect stage.width > 1000.0 and not tab.overflows_horizontally(css("html"))
  below_stage = Strip { top: stage.y + stage.height, bottom: 1920.0 }
  expect is_within(tab, css("{named_controls}, li button"), below_stage)
  expect 1750.0 < tab.bounding_box(css("main")).height <= 1920.0
}

// The potter's words are inside their box, and every control is where it was.
fn expect_steady_layout(tab: BrowserTab, places: [(F64, F64)]) {
  box = tab.bounding_box(css(".potter"))
  expect is_within(tab, css(".potter p"), Strip { top: box.y, bottom: box.y + box.height })
  expect control_places(tab) == places
}

// These are measured from the Tilt slider, since a phone's page may have scrolled.
fn control_places(tab: BrowserTab) -> List<(F64, F64)> {
  origin = tab.bounding_box("Tilt").y
  boxes = tab.bounding_boxes(css("{named_controls}, li button"))
  boxes.map(box => (box.x, (box.y - origin).round_to(1)))
}

test "no step, mark or message moves a control, or outgrows its box" {
  set_time_limit(120s)
  tab = open_page()
  (width, height) = each((320, 700), (390, 844), (1000, 700), (1280, 800), (1080, 1920))
  tab.resize(width, height)
  places = control_places(tab)
  page_height = tab.bounding_box(css("main")).height

  // The last of these steps is to rock, and no step has more words.
  shape_jar(tab, [450, 19, 1, 6])
  for title in ["Warble", "Run of chirps", "Drawn breath"] {
    search_for(tab, title)
    expect_steady_layout(tab, places)
  }

  shape_jar(tab, [450, 7, 1, 0])
  tab.type("Tilt", "-35")
  wait(2s)
  tab.type("Tilt", "35")
  wait(3s)
  expect tab.texts(css(".potter p")) == [praise("Drawn breath"), too_slow]
  expect_steady_layout(tab, places)
  expect tab.bounding_box(css("main")).height == page_height
}

test "a stalled pour's message is under the figures, is read out, and moves nothing" {
  set_time_limit(120s)
  tab = open_page()
  tab.resize(each(320, 390, 1000, 1280), 800)
  tab.type("Tube", "6")
  before = tab.bounding_boxes(css("main, button, input"))
  tab.type("Water", "1200")
  wait(3s)
  expect tab.texts(css(".sum + [aria-live=polite]")) == [spout_is_full]
  expect tab.bounding_boxes(css("main, button, input")) == before
}

// Whether a stalled pour's message can be read whole, wherever it is, and lies over nothing else.
fn shows_message(tab: BrowserTab, height: Int) -> Bool {
  others = tab.bounding_boxes(css(".stage, .potter, .caption label"))
  tab.bounding_boxes(css("p", text: spout_is_full)).any(box => {
    is_whole = box.width > 100.0 and box.y >= 0.0 and box.y + box.height <= F64(height)
    is_whole and not others.any(other => other.overlaps(box))
  })
}

fn scroll_to_foot(tab: BrowserTab, target: Str, height: Int) {
  box = tab.bounding_box(target)
  tab.scroll_by(css(".potter"), 0.0, (box.y + box.height - F64(height)).ceil())
}

fn stall_a_pour(tab: BrowserTab) {
  tab.type("Tilt", "-35")
  wait(8s)
  tab.type("Water", "1200")
  wait(6s)
}

test "a stalled pour's reason is in view with the Water slider, and nothing contradicts it" {
  set_time_limit(120s)
  (width, height) = each((390, 844), (360, 640))
  tab = open_phone(width, height)
  is_searching = each(false, true)
  if is_searching { search_for(tab, "Bubbles") }
  scroll_to_foot(tab, "Water", height)
  stall_a_pour(tab)
  expect tab.texts(css(".total dd")) == ["771 ml"]
    and is_within(tab, "Water", below_case(tab, height))
  expect shows_message(tab, height) and not tab.is_visible(too_slow)
  expect is_within(tab, css(".case .step"), on_screen(height)) == is_searching
  tab.type("Tilt", "0")
  expect becomes_true(8s, () => not tab.is_visible(spout_is_full))
  expect tab.texts(css(".total dd")) == ["1,200 ml"]
}

test "on any upright screen, however it's scrolled, the message shows with the controls that pour" {
  set_time_limit(120s)
  (width, height) = each(upright_screens)
  tab = open_phone(width, height)
  parts = css("main, button, input, .stage, .potter")
  before = tab.bounding_boxes(parts)
  stall_a_pour(tab)
  tab.scroll_by(css(".potter"), 0.0, -9000.0)
  expect tab.bounding_boxes(parts) == before and not tab.is_visible(too_slow)

  var places = 0
  for _ in 0..20 {
    uncovered = below_case(tab, height)
    if ["Water", "Pour the spill back"].any(control => is_within(tab, control, uncovered)) {
      expect shows_message(tab, height)
      places += 1
    }

    tab.scroll_by(css("main"), 0.0, 40.0)
  }

  expect places >= 2
}
