// The water's figures and bar, and pouring the spill back.
import test_tabs { BrowserTab, css, open_tab, wait }
import ./page { QuietSpeaker, adds_up, figures, number_in }
import ./speaker { Speaker }

with test_tabs, Speaker = QuietSpeaker {}

fn open_with_a_spill() -> BrowserTab {
  tab = open_tab("/")
  tab.set_frame_rate(12)
  tab.type("Water", "1200")
  wait(8s)
  tab.type("Tilt", "-35")
  wait(8s)
  tab.type("Tilt", "0")
  wait(4s)
  tab
}

test "the figures start even, and follow the water into the lower chamber" {
  tab = open_tab("/")
  expect tab.texts(css(".sum dt")) == ["Spout", "Tube", "Bird", "Spilled", "Poured in"]
  expect figures(tab) == [215, 20, 215, 0, 450]
  expect tab.is_disabled("Pour the spill back")
  tab.type("Tilt", "-35")
  wait(6s)
  shown = figures(tab)
  expect shown[0] > 440 and shown[2] < 5
}

test "the figures add up in every frame, while the jar is filled, rocked, spilled and reshaped" {
  tab = open_tab("/")
  tab.set_frame_rate(12)
  always(
    () => adds_up(tab),
    () => {
      tab.click("Rock it for me")
      tab.type("Water", "1200")
      wait(14s)
      expect figures(tab)[3] > 0
      tab.click("Pour the spill back")
      tab.type("Tube", "7")
      tab.type("Water", "0")
      wait(6s)
    },
  )

  expect figures(tab) == [0, 0, 0, 0, 0]
}

test "a spill is drawn in the basin, and can be poured back" {
  set_time_limit(120s)
  tab = open_with_a_spill()
  spilled = figures(tab)[3]
  expect 100 < spilled < 200
  expect number_in(tab, "#spill", "height").is_near(F64(spilled) / 35.0, 0.02)
  expect tab.attribute(css(".bar .in-spill"), "style") == "flex-grow: {spilled};"
  tab.click("Pour the spill back")
  wait(3s)
  expect figures(tab)[3..] == [0, 1200] and number_in(tab, "#spill", "height") == 0.0
  expect tab.is_disabled("Pour the spill back")
}

test "turning the water down takes the spill first" {
  tab = open_with_a_spill()
  spilled = figures(tab)[3]
  tab.type("Water", "1150")
  wait(1s)
  expect figures(tab)[3..] == [spilled - 50, 1150]
}

test "pouring back stops when the basin is empty, so a second spill stays there" {
  tab = open_with_a_spill()
  tab.click("Pour the spill back")
  wait(3s)
  tab.type("Tilt", "-35")
  wait(8s)
  tab.type("Tilt", "0")
  wait(4s)
  expect figures(tab)[3] > 100 and tab.is_enabled("Pour the spill back")
}

test "the bar is shared out as the figures are" {
  set_time_limit(120s)
  tab = open_tab("/")
  tab.set_frame_rate(12)
  tab.type("Tilt", "20")
  wait(1s)
  whole = tab.bounding_box(css(".bar")).width
  for i, place in ["spout", "tube", "bird"] {
    width = tab.bounding_box(css(".bar .in-{place}")).width
    expect (450.0 * width / whole).is_near(F64(figures(tab)[i]), 1.0)
  }

  expect figures(tab)[2] > figures(tab)[0] + 50
}
