// A playing call pours its own spill back, so that it can go on for as long as it's left.
import test_tabs { BrowserTab, becomes_true, css, wait }
import /test/rig { Rig }
import ./air { ticks_per_second }
import ./jar { Jar }
import ./listener { Call }
import ./page { QuietSpeaker, adds_up, figures, open_page, playing, press_call, spout_is_full }
import ./recipes
import ./speaker { Speaker }

with test_tabs, Speaker = QuietSpeaker {}

test "every call that's left playing is made in each of ten minutes, and keeps its water" {
  set_time_limit(120s)
  call = each(Call.all)
  var rig = Rig {
    jar: Jar(recipes.design_for(call)),
    hand: :rocking(recipes.first_rock(call)),
    is_call_playing: true,
  }

  for _ in 0..10 {
    var has_called = false, has_emptied_basin = false
    for _ in 0..60 * ticks_per_second {
      if rig.tick().has(call) { has_called = true }
      if rig.jar.water.spill == 0 { has_emptied_basin = true }
    }

    expect has_called and has_emptied_basin and rig.jar.water.poured == rig.jar.design.fill
  }
}

test "Bubbles makes its call in each of 20 minutes, with the same 1,000 ml" {
  set_time_limit(10m)
  tab = open_page()
  press_call(tab, "Bubbles")
  for minute in 1..=20 {
    var has_called = false
    for part in 0..12 {
      wait(5s)
      expect adds_up(tab) and figures(tab)[4] == 1000 and not tab.is_visible(spout_is_full)

      // The trace names the calls of the last 11 seconds at most.
      if part >= 2 and tab.texts(css("#roll .name")).has("Bubbles") { has_called = true }
    }

    expect (minute, has_called) == (minute, true)
  }
}

// Lets some seconds pass, and returns the spill as it's shown in each frame.
fn spills_during(tab: BrowserTab, seconds: Int) -> List<Int> {
  List.filled_by(10 * seconds, _ => {
    spilled = figures(tab)[3]
    wait(100ms)
    spilled
  })
}

test "however a call stops playing, its spill then stays in the basin" {
  set_time_limit(120s)
  tab = open_page()
  press_call(tab, "Bubbles")
  expect becomes_true(8s, () => figures(tab)[3] > 0)
  match each("its button", "Stop rocking", "Tilt", "Whistle cavity") {
    "its button" => press_call(tab, "Bubbles")
    "Stop rocking" => tab.click("Stop rocking")
    "Tilt" => tab.type("Tilt", "0")
    else => tab.type("Whistle cavity", "7")
  }

  var spills = spills_during(tab, 6)
  tab.key_down("right")
  spills.append(spills_during(tab, 10))
  tab.key_up("right")
  spills.append(spills_during(tab, 4))
  expect spills[0] > 0 and spills == spills.sorted()
}

test "a jar that's shaped and rocked into a call by hand refills itself too" {
  tab = open_page()
  tab.type("Water", "1000")
  tab.type("Tube", "18")
  tab.type("Whistle cavity", "6")
  tab.click("Rock it for me")
  expect playing(tab) == ["Bubbles"]
  expect becomes_true(20s, () => figures(tab)[3] > 0)
  expect becomes_true(10s, () => figures(tab)[3] == 0)
}
