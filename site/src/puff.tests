import test_tabs { BrowserTab, becomes_true, css, open_tab, wait }
import ./design { Design, SecondCavity }
import ./page {
  QuietSpeaker, cues_during, drawn_tilt, heard, number_in, open_page, open_phone, playing,
  press_call, score, search_for, too_slow,
}
import ./speaker { Speaker }
import ./synth { Cue }
import ./whistle { Voice }

with test_tabs, Speaker = QuietSpeaker {}

const button = "Try the whistle"

fn sings(voice: Voice, low: F64, high: F64) -> Bool {
  voice is :whistling(pitch, loudness) and low <= pitch <= high and loudness > 0.5
}

// Whether the cues have half a second of one unbroken note, and are otherwise silent.
fn is_one_puff(cues: [Cue], low: F64 = 1247.0, high: F64 = 1525.0) -> Bool {
  start = cues.find_where(cue => cue.voice is not :silent) else return false
  cues.count(cue => cue.voice is not :silent) == 120
    and cues[start..start + 120].all(cue => sings(cue.voice, low, high))
}

// Presses the button, and returns the next second's cues.
fn blow(tab: BrowserTab) -> List<Cue> {
  tab.click(button)
  cues_during(1s)
}

// How many columns of the trace's first sheet have a note in this ink.
fn traced(tab: BrowserTab, ink: Str) -> Int {
  (tab.attribute(css("#roll > g:first-of-type .{ink}"), "d") else "").bytes.count(b => b == 'M')
}

fn is_unmarked(tab: BrowserTab) -> Bool {
  score(tab) == "0 of 6 found" and tab.count(css(".heard, .found, .name")) == 0
}

test "every pair of whistles sings within a tenth of what its sliders show, wet or dry" {
  for cavity in 1..=14 {
    for second in 0..=6 {
      for (fill, bore) in [(0, 6), (450, 19), (1200, 24)] {
        design = Design { fill, bore, cavity, second_cavity: SecondCavity.of(second) }
        blown = Puff.blowing(1).through(Jar(design))
        shown = (2400.0 / F64(cavity).sqrt()).round()
        expect sings(blown.voice(), 0.9 * shown, 1.1 * shown)
        if second == 0 {
          expect blown.second_voice() is :silent
        } else {
          // The synthesizer plays the second whistle a shade sharp.
          second_shown = (2400.0 / F64(second).sqrt()).round()
          expect sings(blown.second_voice(), 0.9 * second_shown, 1.1 * second_shown / 1.007)
        }
      }
    }
  }
}

test "a puff waits up to a second for the sound to start, and then lasts its full time" {
  (starting_ticks, wait_ticks) = each((0, 0), (30, 30), (240, 240), (9999, 240))
  var puff = Puff.spent
  puff.ask()
  for tick in 0..600 {
    // Pressing again doesn't put it off.
    if tick == 20 { puff.ask() }
    puff.tick(tick < starting_ticks)
    expect (puff is :blowing(_)) == (wait_ticks <= tick < wait_ticks + 120)
  }
}

test "a puff sounds for half a second and is traced, and the jar doesn't stir" {
  tab = open_tab("/")
  traced_screen = tab.screen().replace(" Rock the jar, and its song is traced here.", "")
  always(
    () => {
      drawn_tilt(tab) == 0.0 and tab.texts(css(".sum dd")) == ["215", "20", "215", "0", "450 ml"]
    },
    () => {
      cues = blow(tab)
      expect is_one_puff(cues) and cues[0].voice.is_note()
      expect cues.all(cue => cue.second_voice is :silent and cue.stream.abs() < 1.0)
    },
  )

  expect traced(tab, "first") == 40 and traced(tab, "second") == 0
  expect cues_during(2s).all(cue => cue.voice is :silent) and tab.screen() == traced_screen
}

test "the gauge and the picture show a puff's air, which squeezes nothing" {
  tab = open_tab("/")
  tab.type("Second whistle", "6")
  tab.click(button)
  wait(250ms)

  // That's 105 of the 130 ml a second that fill the gauge's right half.
  expect number_in(tab, ".flow-bar.singing", "width") == 40.4
  expect tab.count(css(".cavity.singing")) == 2 and tab.count(css(".ripple")) > 0
  expect number_in(tab, ".airways", "opacity") > 0.9
    and number_in(tab, ".squeeze", "opacity") == 0.0
  wait(1s)
  expect number_in(tab, ".flow-bar", "width") == 0.0 and tab.count(css(".singing, .ripple")) == 0
}

test "a dry jar with the narrowest tube gives each cavity's note" {
  tab = open_tab("/")
  tab.type("Water", "0")
  tab.type("Tube", "6")
  wait(3s)
  tab.type("Whistle cavity", "14")
  expect is_one_puff(blow(tab), low: 577.0, high: 706.0)
  tab.type("Whistle cavity", "1")
  expect is_one_puff(blow(tab), low: 2160.0, high: 2640.0)
}

test "both whistles sing, and no run of puffs is a call, on the visitor's jar or a borrowed one" {
  tab = open_tab("/")
  tab.type("Whistle cavity", "14")
  tab.type("Second whistle", "6")
  for _ in 0..8 {
    tab.click(button)
    cues = cues_during(700ms)
    expect is_one_puff(cues, low: 577.0, high: 706.0)
    expect cues.count(cue => cue.voice.is_note() and sings(cue.second_voice, 882.0, 1070.0)) == 120
  }

  expect is_unmarked(tab) and traced(tab, "second") > 0

  // This lends the duet's jar, and lets go of it before it has moved.
  for _ in 0..2 { press_call(tab, "Duet") }
  for _ in 0..8 {
    tab.click(button)
    expect cues_during(550ms).count(cue => cue.second_voice.is_note()) == 120
  }

  expect is_unmarked(tab)
}

test "a press during a puff does nothing" {
  tab = open_tab("/")
  tab.click(button)
  start = cues_during(each(0ms, 250ms, 480ms))
  expect is_one_puff(start + blow(tab))
}

test "holding the mouse on the button gives one puff" {
  tab = open_page()
  tab.point_at(button, 20.0, 10.0)
  tab.pointer_down()
  held = cues_during(3s)
  tab.pointer_up()
  expect is_one_puff(held + cues_during(1s))
}

test "holding a key on the button gives one puff" {
  tab = open_page()
  tab.focus(button)
  if each(false, true) { tab.key_down("shift") }
  key = each("enter", "space")
  tab.key_down(key)
  var held = List<Cue>()
  for _ in 0..15 {
    held.append(cues_during(200ms))
    tab.key_repeat(key)
  }

  tab.key_up(key)
  expect is_one_puff(held + cues_during(1s))
}

test "a finger gives one puff, however long it stays" {
  tab = open_phone(1280, 800)
  tab.finger_down(button, 20.0, 10.0)
  held = cues_during(each(0s, 3s))
  tab.finger_up()
  expect is_one_puff(held + cues_during(1s))
}

test "a finger that scrolls from the button gives no puff" {
  tab = open_phone(390, 844)
  tab.finger_down(button, 20.0, 10.0)
  tab.finger_move(button, 20.0, -100.0)
  tab.finger_up()
  expect cues_during(1s).all(cue => cue.voice is :silent)
}

test "a second finger gives a puff while the first keeps hold of the jar" {
  tab = open_phone(1280, 800)
  tab.finger_down(css(".stage"), -100.0, -100.0)
  tab.finger_move(css(".stage"), -128.2, -59.8)
  wait(1s)
  tab.finger_down(button, 20.0, 10.0, finger: 2)
  tab.finger_up(finger: 2)
  expect cues_during(1s).count(cue => sings(cue.voice, 1247.0, 1525.0)) == 120
  expect drawn_tilt(tab).round() == -20.0
}

test "a key or the mouse gives a puff while an arrow keeps hold of the jar" {
  tab = open_tab("/")
  tab.key_down("left")
  wait(1s)
  if each(true, false) { tab.press_in(button, "enter") } else { tab.click(button) }
  expect cues_during(1s).count(cue => sings(cue.voice, 1247.0, 1525.0)) == 120
  expect drawn_tilt(tab).round() == -35.0
}

test "moving a cavity slider during a puff changes its note, and not its length" {
  tab = open_tab("/")
  tab.click(button)
  start = cues_during(250ms)
  tab.type("Whistle cavity", "14")
  tab.type("Second whistle", "6")
  rest = cues_during(1s).filter(cue => cue.voice.is_note())
  expect start.all(cue => sings(cue.voice, 1247.0, 1525.0)) and start.size + rest.size == 120
  expect rest.all(cue => sings(cue.voice, 577.0, 706.0) and sings(cue.second_voice, 882.0, 1070.0))
}

test "a puff neither keeps off the words about slow air, nor clears them" {
  tab = open_tab("/")
  tab.type("Tube", "7")
  wait(1s)
  expect is_one_puff(blow(tab)) and not tab.is_visible(too_slow)
  tab.type("Tilt", "35")
  expect becomes_true(3s, () => tab.is_visible(too_slow))
  always(
    () => tab.is_visible(too_slow),
    () => {
      expect blow(tab).count(cue => sings(cue.voice, 1247.0, 1525.0)) == 120
    },
  )
}

test "a search keeps its step, and a playing call goes on to be heard" {
  tab = open_tab("/")
  tab.set_frame_rate(12)
  search_for(tab, "Duet")
  expect is_one_puff(blow(tab))
  expect tab.has_text(css(".step"), "Set Second whistle between 1 and 6 ml.")
  press_call(tab, "Long sigh")
  wait(1s)
  tab.click(button)
  expect becomes_true(30s, () => heard(tab) == ["Long sigh"])
  expect playing(tab) == ["Long sigh"]
  expect score(tab) == "0 of 6 found"
}

test "a muted puff is only traced, and Start again cuts one off" {
  tab = open_tab("/")
  tab.click("Mute")
  expect blow(tab).all(cue => cue == Cue {}) and traced(tab, "first") == 40
  tab.click(button)
  wait(each(0ms, 100ms))
  tab.click("Start again")
  always(
    () => tab.count(css("#roll *")) == 0,
    () => { expect cues_during(2s).all(cue => cue.voice is :silent) },
  )
}

test "a puff sings while the jar is drawing breath" {
  tab = open_tab("/")
  press_call(tab, "Drawn breath")
  expect cues_during(1s).last()?.voice is some(:inhaling(_))
  tab.click(button)
  start = cues_during(250ms)
  expect tab.count(css(".airways.inward")) == 0 and number_in(tab, ".flow-bar", "x") == 50.0
  cues = start + cues_during(750ms)
  expect tab.count(css(".airways.inward")) == 1
  expect cues[..120].all(cue => sings(cue.voice, 2160.0, 2640.0))
  expect cues[120..].all(cue => cue.voice is :inhaling(_))
}

test "a flooded whistle only bubbles for a puff" {
  tab = open_tab("/")
  tab.set_frame_rate(12)
  tab.type("Second whistle", "6")
  tab.type("Water", "1000")
  tab.type("Tilt", "35")
  wait(8s)
  expect tab.is_visible("Flooded, so it can only bubble.")
  cues = blow(tab)
  expect cues[..120].all(cue => {
    cue.voice is :bubbling(strength) and strength > 0.8 and cue.second_voice is :bubbling(_)
  })
}

// All that the page says, and where the jar stands, every 0.4 seconds. It's rocked from a
// fresh start, and the button is pressed at the moments in `presses`.
fn history(tab: BrowserTab, settings: [(Str, Int)], presses: [Bool]) -> List<(Text, F64)> {
  tab.click("Start again")
  for (slider, amount) in settings { tab.type(slider, "{amount}") }
  tab.click("Rock it for me")
  var seen = List<(Text, F64)>()
  for i in 0..24 {
    if presses[i % presses.size] { tab.click(button) }
    wait(400ms)
    seen.push((tab.screen(), drawn_tilt(tab)))
  }

  seen
}

test "puffs change nothing about a rocked jar's water, tilt, calls or messages" {
  set_time_limit(120s)
  tab = open_page()
  wait(1s)
  settings: List<(Str, Int)> = each(
    [("Tube", 19)],
    [("Tube", 7)],
    [("Tube", 11), ("Whistle cavity", 12), ("Second whistle", 1)],
    [("Water", 1000)],
  )

  expect history(tab, settings, [true, true, true, false, false]) == history(tab, settings, [false])
}

test "\"Rock it for me\" turns back at the same moments, even under one puff after another" {
  set_time_limit(120s)
  tab = open_page()
  is_puffing = each(false, true)
  tab.click("Rock it for me")
  var turns = List<Int>(), side = tab.value("Tilt")
  for tenths in 1..=140 {
    if is_puffing { tab.click(button) }
    wait(100ms)
    if tab.value("Tilt") != side { turns.push(tenths) }
    side = tab.value("Tilt")
  }

  // The turns are at 2.53, 5.98, 9.60 and 13.10 seconds, and each shows in the frame that has it.
  expect turns == [26, 60, 96, 131]
}
