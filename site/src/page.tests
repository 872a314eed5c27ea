// Helpers for the tests that open the page. Its words are spelled out here, and not taken from the
// code, so that a change to them fails a test.
import test_tabs { BrowserTab, css, open_blank_tab, open_tab, wait }
import ./hand { Side }
import ./speaker { Speaker }
import ./synth { Cue }

pub const titles = ["Long sigh", "Warble", "Run of chirps", "Duet", "Drawn breath", "Bubbles"]
pub const shaping_sliders = ["Water", "Tube", "Whistle cavity", "Second whistle"]
pub const sliders = ["Tilt", "Water", "Tube", "Whistle cavity", "Second whistle"]

pub const spout_is_full = "The spout is full. Tip the jar toward the bird to make room."

pub const too_slow =
  "The air is too slow to sing. Try a steeper tip, a wider tube or a larger cavity."

// From the smallest that's promised, through folding phones, to the widest page of one column.
pub const upright_screens = [
  (360, 640), (375, 667), (390, 664), (390, 844), (430, 932), (576, 640), (600, 960), (673, 841),
  (896, 900),
]

// Selects every control that a step can name.
pub const named_controls = ".rocker .primary, .slider input, section button.small"

pub fn praise(title: Str) -> Text { "Well done! You found “{title}” on your own jar." }

// This plays nothing, and a test reads back its calls.
pub data QuietSpeaker {}

pub QuietSpeaker is Speaker {
  fn wake(self) {}
  fn play(self, _cues: [Cue]) {}
}

// Ten frames a second is the fewest at which the jar keeps time, and so the quickest to test.
pub fn open_page() -> BrowserTab {
  tab = open_tab("/")
  tab.set_frame_rate(10)
  tab
}

pub fn open_phone(width: Int, height: Int) -> BrowserTab {
  tab = open_blank_tab()
  tab.add_touch_screen()
  tab.resize(width, height)
  tab.visit("/")
  tab.set_frame_rate(10)
  tab
}

// Presses a call's button, which plays it, or stops it if it's playing.
pub fn press_call(tab: BrowserTab, title: Str) { tab.click(css("li strong", text: title)) }

pub fn search_for(tab: BrowserTab, title: Str) { tab.click("Help me find it: {title}") }

pub fn shape_jar(tab: BrowserTab, settings: [Int]) {
  for i, slider in shaping_sliders { tab.type(slider, "{settings[i]}") }
}

pub fn playing(tab: BrowserTab) -> List<Text> { tab.texts(css("[aria-pressed=true] strong")) }
pub fn heard(tab: BrowserTab) -> List<Text> { tab.texts(css(".heard strong")) }
pub fn found(tab: BrowserTab) -> List<Text> { tab.texts(css(".found strong")) }
pub fn score(tab: BrowserTab) -> Text { tab.texts(css(".score")).join("") }
pub fn step(tab: BrowserTab) -> Text { tab.texts(css(".step")).join("") }
pub fn readings(tab: BrowserTab) -> List<Text> { tab.texts(css(".reading")) }

// The spout, the tube, the bird, the spill and the total, as they're shown.
pub fn figures(tab: BrowserTab) -> List<Int> {
  tab.texts(css(".sum dd")).map(text => {
    text.replace(" ml", "").replace(",", "").to_int() else panic("{text} isn't a number")
  })
}

pub fn adds_up(tab: BrowserTab) -> Bool {
  shown = figures(tab)
  shown[..4].sum() == shown[4]
}

// What the page plays during a wait.
pub fn cues_during(time: Duration) -> List<Cue> {
  before = Speaker.play.calls.size
  wait(time)
  Speaker.play.calls[before..].flat_map(call => call.args.cues)
}

pub fn number_in(tab: BrowserTab, selector: Str, attribute: Str) -> F64 {
  text = tab.attribute(css(selector), attribute) else panic("{selector} has no {attribute}")
  text.to_float() else panic("{text} isn't a number")
}

// The angle that the jar is drawn at.
pub fn drawn_tilt(tab: BrowserTab) -> F64 {
  transform = tab.attribute(css("#jar"), "transform") else panic("the jar has no transform")
  transform.replace("rotate(", "").replace(")", "").to_float() else panic("it isn't a rotation")
}

// The sliders that have a mark on them.
pub fn marked(tab: BrowserTab) -> List<Text> { tab.texts(css(".slider:has(.mark) > :first-child")) }

pub fn numbers_in(text: Str) -> List<Int> {
  text.replace(",", "").split(' ').list().filter_map(word => word.to_int())
}

// Does as the page says, and returns the controls that it named before it said to rock.
pub fn follow_to_rocking(tab: BrowserTab, is_high_end: Bool = false) -> List<Text> {
  var used = List<Text>()
  while not step(tab).starts_with("Rock it!") {
    control = marked(tab).first() else "Pour the spill back"
    expect step(tab).contains(control) and not used.has(control)
    used.push(control)
    if control == "Pour the spill back" {
      tab.click(control)
    } else {
      ends = numbers_in(step(tab))
      tab.type(control, "{ends[if is_high_end { ends.size - 1 } else { 0 }]}")
    }

    wait(100ms)
  }

  expect marked(tab) == []
  used
}

// Holds a side's arrow, or none, and returns how many ticks had a note meanwhile.
pub fn hold_arrow(tab: BrowserTab, side: Side?, time: Duration) -> Int {
  arrow = if side == :spout { "left" } else { "right" }
  tab.focus("Start again")
  if side is not none { tab.key_down(arrow) }
  cues = cues_during(time)
  if side is not none { tab.key_up(arrow) }
  cues.count(cue => cue.voice.is_note())
}

// A strip across the screen, in pixels from its top.
pub data Strip { top: F64, bottom: F64 }

// Whether the target is on the page, and the whole of every match is within the strip.
pub fn is_within(tab: BrowserTab, target: Str, strip: Strip) -> Bool {
  tab.count(target) > 0
    and tab.bounding_boxes(target)
      .all(box => strip.top <= box.y and box.y + box.height <= strip.bottom)
}

// A page scrolls by whole pixels, so an edge that it scrolls to may be half of one out.
pub fn on_screen(height: Int) -> Strip { Strip { top: -0.5, bottom: F64(height) } }

// The part of the screen where a control isn't covered by the jar's case.
pub fn below_case(tab: BrowserTab, height: Int) -> Strip {
  case = tab.bounding_box(css(".case"))
  Strip { top: max(case.y + case.height, 0.0), bottom: F64(height) + 0.5 }
}
