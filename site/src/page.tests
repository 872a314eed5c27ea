// Helpers for the tests that open the page.
import test_tabs { BrowserTab, css, open_blank_tab, wait }
import ./speaker { Speaker }
import ./synth { Cue }

// This plays nothing, and a test reads back its calls.
pub data QuietSpeaker {}

pub QuietSpeaker is Speaker {
  fn wake(self) {}
  fn play(self, _cues: [Cue]) {}
}

pub fn open_phone(width: Int, height: Int) -> BrowserTab {
  tab = open_blank_tab()
  tab.add_touch_screen()
  tab.resize(width, height)
  tab.visit("/")
  tab.set_frame_rate(10)
  tab
}

// What the page plays during a wait.
pub fn cues_during(time: Duration) -> List<Cue> {
  before = Speaker.play.calls.size
  wait(time)
  Speaker.play.calls[before..].flat_map(call => call.args.cues)
}

pub fn number_in(tab: BrowserTab, selector: Str, attribute: Str) -> F64 {
  text = tab.attribute(css(selector), attribute) else panic("{selector} has no {attribute}")
  text.to_float() else panic("{text} isn't a number")
}

// The angle that the jar is drawn at.
pub fn drawn_tilt(tab: BrowserTab) -> F64 {
  transform = tab.attribute(css("#jar"), "transform") else panic("the jar has no transform")
  transform.replace("rotate(", "").replace(")", "").to_float() else panic("it isn't a rotation")
}
