// When the page says that a pour has stalled at a full spout. layout.tests checks where it says so.
import test_tabs { BrowserTab, becomes_true, open_tab, wait }
import ./page { QuietSpeaker, adds_up, figures, open_page, press_call, spout_is_full }
import ./speaker { Speaker }

with test_tabs, Speaker = QuietSpeaker {}

test "a stalled pour says why, from the slider or from the basin" {
  tab = open_tab("/")
  tab.set_frame_rate(12)
  tab.type("Tilt", "-35")
  wait(8s)
  tab.type("Water", "1200")
  wait(8s)
  expect 765 <= figures(tab)[4] <= 775 and tab.is_visible(spout_is_full)
  tab.type("Tilt", "0")
  expect becomes_true(6s, () => figures(tab)[4] == 1200)
  expect becomes_true(1s, () => not tab.is_visible(spout_is_full))

  always(
    () => not tab.is_visible(spout_is_full),
    () => {
      wait(6s)
      tab.type("Tilt", "-35")
      wait(6s)
    },
  )

  expect figures(tab)[3] > 100
  tab.click("Pour the spill back")
  expect becomes_true(1s, () => tab.is_visible(spout_is_full))
  tab.type("Tilt", "0")
  expect becomes_true(6s, () => figures(tab)[3] == 0)
  expect becomes_true(1s, () => not tab.is_visible(spout_is_full))
}

// What a visitor can tell of a pour in one frame.
data Glance { is_unfinished: Bool, poured: Int, spill: Int, says_why: Bool }

fn glances_during(tab: BrowserTab, seconds: Int) -> List<Glance> {
  List.filled_by(10 * seconds, _ => {
    wait(100ms)
    shown = figures(tab)
    fill = tab.value("Water").to_int() else panic("the slider has no number")
    Glance {
      is_unfinished: shown[4] < fill or shown[3] > 0 and tab.is_disabled("Pour the spill back"),
      poured: shown[4],
      spill: shown[3],
      says_why: tab.is_visible(spout_is_full),
    }
  })
}

fn times_told(glances: [Glance]) -> Int {
  var times = 0
  for i, now in glances {
    if now.says_why and (i == 0 or not glances[i - 1].says_why) { times += 1 }
  }

  times
}

// No pour stands still for a second unexplained, and no explanation outlasts it by a second.
fn expect_truth(glances: [Glance]) {
  for i in 9..glances.size {
    (second, first, now) = (glances[i - 9..=i], glances[i - 9], glances[i])
    has_stalled = second.all(glance => {
      glance.is_unfinished and glance.poured == first.poured and glance.spill >= first.spill
    })

    if has_stalled { expect now.says_why }
    if not second.any(glance => glance.is_unfinished) { expect not now.says_why }
  }
}

type Ask = water | spill | both
type Ending = level | to_bird | rocking | less_water | call

test "however a pour is asked for and ends, its stall is explained once, and only while it lasts" {
  set_time_limit(5m)
  tab = open_page()
  press_call(tab, "Bubbles")
  tab.type("Water", "1100")
  wait(2s)
  tab.type("Tilt", "-35")
  wait(8s)

  ask = each(Ask.all)
  if ask != :spill { tab.type("Water", "1200") }
  if ask != :water { tab.click("Pour the spill back") }
  var glances = glances_during(tab, 2)
  match each(Ending.all) {
    :level => tab.type("Tilt", "0")
    :to_bird => tab.type("Tilt", "35")
    :rocking => tab.click("Rock it for me")
    :less_water => tab.type("Water", "800")
    :call => press_call(tab, "Bubbles")
  }

  glances.append(glances_during(tab, 5))
  expect_truth(glances)
  expect times_told(glances) == 1 and not glances[glances.size - 1].says_why
}

test "the message comes once and goes once while water creeps in through a narrow tube" {
  tab = open_page()
  tab.type("Tube", "6")
  tab.type("Water", "1200")
  glances = glances_during(tab, 18)
  expect_truth(glances)
  expect times_told(glances) == 1

  // The spout is full after 2 seconds, and the last of the water is in after 16 and a half.
  expect not glances[..18].any(glance => glance.says_why)
  expect glances[30..160].all(glance => glance.says_why and glance.is_unfinished)
  expect glances[179] == Glance { is_unfinished: false, poured: 1200, spill: 0, says_why: false }
}

test "a playing call's own pouring never shows the message, though it meets a full spout" {
  tab = open_page()
  press_call(tab, "Bubbles")
  tab.type("Tilt", "35")
  wait(4s)
  tab.type("Tilt", "-35")
  wait(10s)
  expect figures(tab)[0] > 705 and figures(tab)[3] > 0
  tab.click("Rock it for me")
  always(
    () => adds_up(tab) and figures(tab)[4] == 1000 and not tab.is_visible(spout_is_full),
    () => {
      expect becomes_true(3s, () => figures(tab)[3] == 0)
      wait(15s)
    },
  )
}

test "the message doesn't blink while the slider is nudged up against a full spout" {
  tab = open_page()
  tab.type("Tube", "6")
  tab.type("Water", "1000")
  expect becomes_true(8s, () => figures(tab)[4] == 1000)
  always(
    () => tab.is_visible(spout_is_full),
    () => for fill in 1010..=1050 by 10 {
      wait(300ms)
      tab.type("Water", "{fill}")
      expect becomes_true(2s, () => figures(tab)[4] == fill)
    },
  )
}
