import test_tabs { BrowserTab, css, open_tab, wait }
import ./page { QuietSpeaker, number_in, press_call }
import ./speaker { Speaker }

with test_tabs, Speaker = QuietSpeaker {}

// The top and the bottom of each bar of one ink, on one sheet.
fn bars(tab: BrowserTab, ink: Str, sheet: Int = 2) -> List<(F64, F64)> {
  path =
    tab.attribute(css("#roll > g:nth-of-type({sheet}) .{ink}"), "d") else panic("there's no trace")
  path.split('M').list()[1..].map(text => {
    numbers = text.replace("V", " ").words().list().filter_map(word => word.to_float())
    (numbers[1], numbers[2])
  })
}

fn open_and_play(title: Str) -> BrowserTab {
  tab = open_tab("/")
  tab.set_frame_rate(12)
  expect tab.is_visible("Rock the jar, and its song is traced here.")
  press_call(tab, title)
  wait(3600ms)
  expect not tab.is_visible("Rock the jar, and its song is traced here.")
  tab
}

test "a sigh is one unbroken line, just above the rule for 600 Hz, and is named" {
  tab = open_and_play("Long sigh")

  // The rule is at 72, and the cavity's own 693 Hz would be at 67.
  line = bars(tab, "first")
  expect line.size == 80 and line.all(((top, bottom)) => 67.0 < (top + bottom) / 2.0 < 72.0)
  expect bars(tab, "air").is_empty() and bars(tab, "second").is_empty()
  expect tab.texts(css(".name")) == ["Long sigh"]
}

test "a duet's smaller whistle is drawn above the first" {
  tab = open_and_play("Duet")
  expect bars(tab, "second")[40].1 < bars(tab, "first")[40].0
}

test "a drawn breath hangs below the line for air, with no note above it" {
  tab = open_and_play("Drawn breath")
  breath = bars(tab, "air")
  expect breath.size == 80 and breath.all(((top, bottom)) => top == 91.0 and bottom > 95.0)
  expect bars(tab, "first").is_empty()
}

test "a flooded whistle is traced as dots, with no note" {
  tab = open_and_play("Bubbles")
  dots = bars(tab, "bubbles", sheet: 3)
  expect dots.size == 20 and dots.all(((top, bottom)) => top == bottom)
  expect bars(tab, "first", sheet: 3).is_empty()
}

test "the paper rolls to the left at 80 units a second" {
  tab = open_and_play("Long sigh")
  start = rolled(tab)
  wait(1s)
  expect start < 0 and rolled(tab) == start - 80
}

fn rolled(tab: BrowserTab) -> Int { shift_of(tab, "#roll") }

fn shift_of(tab: BrowserTab, selector: Str) -> Int {
  transform = tab.attribute(css(selector), "transform") else panic("{selector} has no transform")
  transform.replace("translate(", "").replace(")", "").to_int() else panic("it isn't a translation")
}

// Chromium can't place anything beyond 2^25 units, which the paper passes in five days of song.
test "the roll is never moved by more than the paper that's kept" {
  tab = open_and_play("Long sigh")
  tab.set_frame_rate(10)
  wait(15s)
  expect tab.count(css("#roll > g")) == 11 and -880 <= rolled(tab) <= -800
}

test "however long the song, all that scrolls is in its place, by numbers that stay small" {
  set_time_limit(120s)
  tab = open_and_play(each("Long sigh", "Run of chirps"))
  tab.set_frame_rate(10)
  for _ in 0..10 {
    wait(2300ms)

    // The sheets lie end to end, and the newest is under the pen.
    sheets = tab.count(css("#roll > g"))
    for sheet in 1..=sheets {
      expect shift_of(tab, "#roll > g:nth-of-type({sheet})") == 80 * (sheet - 1)
    }

    expect 80 * (sheets - 1) < -rolled(tab) <= 80 * sheets
    for name in 1..=tab.count(css(".name")) {
      expect 0.0 <= number_in(tab, ".name:nth-of-type({name})", "x") <= F64(-rolled(tab))
    }

    for streak in [".airways > :first-child", ".streaks > :first-child"] {
      expect number_in(tab, streak, "stroke-dashoffset").abs() < 500.0
    }
  }
}
