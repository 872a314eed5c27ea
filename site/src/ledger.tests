import test_tabs { BrowserTab, becomes_true, css, open_tab, wait }
import ./page {
  QuietSpeaker, adds_up, figures, number_in, open_page, playing, press_call, spout_is_full,
}
import ./speaker { Speaker }

with test_tabs, Speaker = QuietSpeaker {}

fn open_with_a_spill() -> BrowserTab {
  tab = open_tab("/")
  tab.set_frame_rate(12)
  tab.type("Water", "1200")
  wait(8s)
  tab.type("Tilt", "-35")
  wait(8s)
  tab.type("Tilt", "0")
  wait(4s)
  tab
}

test "the figures start even, and follow the water into the lower chamber" {
  tab = open_tab("/")
  expect tab.texts(css(".sum dt")) == ["Spout", "Tube", "Bird", "Spilled", "Poured in"]
  expect figures(tab) == [215, 20, 215, 0, 450]
  expect tab.is_disabled("Pour the spill back")
  tab.type("Tilt", "-35")
  wait(6s)
  shown = figures(tab)
  expect shown[0] > 440 and shown[2] < 5
}

test "the figures add up in every frame, while the jar is filled, rocked, spilled and reshaped" {
  tab = open_tab("/")
  tab.set_frame_rate(12)
  always(
    () => adds_up(tab),
    () => {
      tab.click("Rock it for me")
      tab.type("Water", "1200")
      wait(14s)
      expect figures(tab)[3] > 0
      tab.click("Pour the spill back")
      tab.type("Tube", "7")
      tab.type("Water", "0")
      wait(6s)
    },
  )

  expect figures(tab) == [0, 0, 0, 0, 0]
}

test "a spill is drawn in the basin, and can be poured back" {
  set_time_limit(120s)
  tab = open_with_a_spill()
  spilled = figures(tab)[3]
  expect 100 < spilled < 200
  expect number_in(tab, "#spill", "height").is_near(F64(spilled) / 35.0, 0.02)
  expect tab.attribute(css(".bar .in-spill"), "style") == "flex-grow: {spilled};"
  tab.click("Pour the spill back")
  wait(3s)
  expect figures(tab)[3..] == [0, 1200] and number_in(tab, "#spill", "height") == 0.0
  expect tab.is_disabled("Pour the spill back")
}

test "turning the water down takes the spill first" {
  tab = open_with_a_spill()
  spilled = figures(tab)[3]
  tab.type("Water", "1150")
  wait(1s)
  expect figures(tab)[3..] == [spilled - 50, 1150]
}

test "pouring back stops when the basin is empty, so a second spill stays there" {
  tab = open_with_a_spill()
  tab.click("Pour the spill back")
  wait(3s)
  tab.type("Tilt", "-35")
  wait(8s)
  tab.type("Tilt", "0")
  wait(4s)
  expect figures(tab)[3] > 100 and tab.is_enabled("Pour the spill back")
}

test "the bar is shared out as the figures are" {
  set_time_limit(120s)
  tab = open_tab("/")
  tab.set_frame_rate(12)
  tab.type("Tilt", "20")
  wait(1s)
  whole = tab.bounding_box(css(".bar")).width
  for i, place in ["spout", "tube", "bird"] {
    width = tab.bounding_box(css(".bar .in-{place}")).width
    expect (450.0 * width / whole).is_near(F64(figures(tab)[i]), 1.0)
  }

  expect figures(tab)[2] > figures(tab)[0] + 50
}

test "Bubbles makes its call in each of 20 minutes, with the same 1,000 ml" {
  set_time_limit(5m)
  tab = open_page()
  press_call(tab, "Bubbles")
  for minute in 1..=20 {
    var has_called = false
    for part in 0..12 {
      wait(5s)
      expect adds_up(tab) and figures(tab)[4] == 1000 and not tab.is_visible(spout_is_full)

      // The trace names the calls of the last 11 seconds at most.
      if part >= 2 and tab.texts(css("#roll .name")).has("Bubbles") { has_called = true }
    }

    expect (minute, has_called) == (minute, true)
  }
}

// Lets some seconds pass, and returns the spill as it's shown in each frame.
fn spills_during(tab: BrowserTab, seconds: Int) -> List<Int> {
  List.filled_by(10 * seconds, _ => {
    spilled = figures(tab)[3]
    wait(100ms)
    spilled
  })
}

test "however a call stops playing, its spill then stays in the basin" {
  set_time_limit(120s)
  tab = open_page()
  press_call(tab, "Bubbles")
  expect becomes_true(8s, () => figures(tab)[3] > 0)
  match each("its button", "Stop rocking", "Tilt", "Whistle cavity") {
    "its button" => press_call(tab, "Bubbles")
    "Stop rocking" => tab.click("Stop rocking")
    "Tilt" => tab.type("Tilt", "0")
    else => tab.type("Whistle cavity", "7")
  }

  var spills = spills_during(tab, 6)
  tab.key_down("right")
  spills.append(spills_during(tab, 10))
  tab.key_up("right")
  spills.append(spills_during(tab, 4))
  expect spills[0] > 0 and spills == spills.sorted()
}

test "a jar that's shaped and rocked into a call by hand refills itself too" {
  tab = open_page()
  tab.type("Water", "1000")
  tab.type("Tube", "18")
  tab.type("Whistle cavity", "6")
  tab.click("Rock it for me")
  expect playing(tab) == ["Bubbles"]
  expect becomes_true(20s, () => figures(tab)[3] > 0)
  expect becomes_true(10s, () => figures(tab)[3] == 0)
}

test "a pour that's held up says why, from the slider or from the basin" {
  tab = open_tab("/")
  tab.set_frame_rate(12)
  tab.type("Tilt", "-35")
  wait(8s)
  tab.type("Water", "1200")
  wait(8s)
  expect 765 <= figures(tab)[4] <= 775 and tab.is_visible(spout_is_full)
  tab.type("Tilt", "0")
  expect becomes_true(6s, () => figures(tab)[4] == 1200)
  expect becomes_true(1s, () => not tab.is_visible(spout_is_full))

  always(
    () => not tab.is_visible(spout_is_full),
    () => {
      wait(6s)
      tab.type("Tilt", "-35")
      wait(6s)
    },
  )

  expect figures(tab)[3] > 100
  tab.click("Pour the spill back")
  expect becomes_true(1s, () => tab.is_visible(spout_is_full))
  tab.type("Tilt", "0")
  expect becomes_true(6s, () => figures(tab)[3] == 0)
  expect becomes_true(1s, () => not tab.is_visible(spout_is_full))
}

// What a visitor can tell of a pour in one frame.
data Glance { is_unfinished: Bool, poured: Int, spill: Int, says_why: Bool }

fn glances_during(tab: BrowserTab, seconds: Int) -> List<Glance> {
  List.filled_by(10 * seconds, _ => {
    wait(100ms)
    shown = figures(tab)
    fill = tab.value("Water").to_int() else panic("the slider has no number")
    Glance {
      is_unfinished: shown[4] < fill or shown[3] > 0 and tab.is_disabled("Pour the spill back"),
      poured: shown[4],
      spill: shown[3],
      says_why: tab.is_visible(spout_is_full),
    }
  })
}

fn times_told(glances: [Glance]) -> Int {
  var times = 0
  for i, now in glances {
    if now.says_why and (i == 0 or not glances[i - 1].says_why) { times += 1 }
  }

  times
}

// No pour stands still for a second unexplained, and no explanation outlasts it by a second.
fn expect_truth(glances: [Glance]) {
  for i in 9..glances.size {
    (second, first, now) = (glances[i - 9..=i], glances[i - 9], glances[i])
    has_stalled = second.all(glance => {
      glance.is_unfinished and glance.poured == first.poured and glance.spill >= first.spill
    })

    if has_stalled { expect now.says_why }
    if not second.any(glance => glance.is_unfinished) { expect not now.says_why }
  }
}

type Ask = water | spill | both
type Ending = level | to_bird | rocking | less_water | call

test "however a pour is asked for and ends, its stall is explained once, and only while it lasts" {
  set_time_limit(5m)
  tab = open_page()
  press_call(tab, "Bubbles")
  tab.type("Water", "1100")
  wait(2s)
  tab.type("Tilt", "-35")
  wait(8s)

  ask = each(Ask.all)
  if ask != :spill { tab.type("Water", "1200") }
  if ask != :water { tab.click("Pour the spill back") }
  var glances = glances_during(tab, 2)
  match each(Ending.all) {
    :level => tab.type("Tilt", "0")
    :to_bird => tab.type("Tilt", "35")
    :rocking => tab.click("Rock it for me")
    :less_water => tab.type("Water", "800")
    :call => press_call(tab, "Bubbles")
  }

  glances.append(glances_during(tab, 5))
  expect_truth(glances)
  expect times_told(glances) == 1 and not glances[glances.size - 1].says_why
}

test "the message comes once and goes once while water creeps in through a narrow tube" {
  tab = open_page()
  tab.type("Tube", "6")
  tab.type("Water", "1200")
  glances = glances_during(tab, 18)
  expect_truth(glances)
  expect times_told(glances) == 1

  // The spout is full after 2 seconds, and the last of the water is in after 16 and a half.
  expect not glances[..18].any(glance => glance.says_why)
  expect glances[30..160].all(glance => glance.says_why and glance.is_unfinished)
  expect glances[179] == Glance { is_unfinished: false, poured: 1200, spill: 0, says_why: false }
}

test "a playing call's own pouring never shows the message, though it meets a full spout" {
  tab = open_page()
  press_call(tab, "Bubbles")
  tab.type("Tilt", "35")
  wait(4s)
  tab.type("Tilt", "-35")
  wait(10s)
  expect figures(tab)[0] > 705 and figures(tab)[3] > 0
  tab.click("Rock it for me")
  always(
    () => adds_up(tab) and figures(tab)[4] == 1000 and not tab.is_visible(spout_is_full),
    () => {
      expect becomes_true(3s, () => figures(tab)[3] == 0)
      wait(15s)
    },
  )
}

test "the message doesn't blink while the slider is nudged up against a full spout" {
  tab = open_page()
  tab.type("Tube", "6")
  tab.type("Water", "1000")
  expect becomes_true(8s, () => figures(tab)[4] == 1000)
  always(
    () => tab.is_visible(spout_is_full),
    () => for fill in 1010..=1050 by 10 {
      wait(300ms)
      tab.type("Water", "{fill}")
      expect becomes_true(2s, () => figures(tab)[4] == fill)
    },
  )
}

test "the message is under the figures, is read out, and moves nothing" {
  set_time_limit(120s)
  tab = open_page()
  tab.resize(each(320, 390, 1000, 1280), 800)
  tab.type("Tube", "6")
  before = tab.bounding_boxes(css("main, button, input"))
  tab.type("Water", "1200")
  wait(3s)
  expect tab.texts(css(".sum + [aria-live=polite]")) == [spout_is_full]
  expect tab.bounding_boxes(css("main, button, input")) == before
}
