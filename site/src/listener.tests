// What counts as each call: first in made-up songs, and then on real jars and on the page.
import random
import test_tabs { css, wait }
import /test/rig { makes_call }
import ./design { Design }
import ./page {
  QuietSpeaker, cues_during, found, hold_arrow, open_page, score, search_for, shape_jar, step,
}
import ./speaker { Speaker }
import ./whistle { Voice }

fn held(voice: Voice, ticks: Int) -> List<Cue> { List.filled(ticks, Cue { voice }) }
fn note(pitch: F64, ticks: Int) -> List<Cue> { held(:whistling(pitch, 1.0), ticks) }

fn repeated(cues: [Cue], times: Int) -> List<Cue> {
  var all = List<Cue>()
  for _ in 0..times { all.extend(cues) }
  all
}

fn calls_in(cues: [Cue]) -> List<Call> {
  var listener = Listener()
  cues.flat_map(cue => listener.hear(cue))
}

test "a steady note is a sigh once it has lasted three seconds, and is named only once" {
  expect calls_in(note(700.0, 700)) == []
  expect calls_in(note(700.0, 2000)) == [:sigh]
}

test "a note that keeps dipping is a warble, however long it lasts" {
  expect calls_in(repeated(note(900.0, 20) + note(860.0, 10), 40)) == [:warble]
  expect calls_in(repeated(note(900.0, 20) + note(895.0, 10), 40)) == [:sigh]
}

test "four notes are a run of chirps only if they come close together" {
  expect calls_in(repeated(note(1500.0, 20) + held(:hissing(0.2), 20), 3)) == []
  expect calls_in(repeated(note(1500.0, 20) + held(:hissing(0.2), 20), 4)) == [:chirps]
  expect calls_in(repeated(note(1500.0, 20) + held(:silent, 200), 9)) == []
}

type NoteTicks = Int where 1 <= it <= 30
type GapTicks = Int where 1 <= it <= 130
data Peep { ticks: NoteTicks, gap: GapTicks, is_second_whistle: Bool, is_wavering: Bool }

fn cues_of(peep: Peep) -> List<Cue> {
  sung = List.filled_by(peep.ticks, tick => {
    voice = Voice.whistling(if peep.is_wavering and tick % 8 >= 4 { 1400.0 } else { 1500.0 }, 1.0)
    if peep.is_second_whistle { Cue { second_voice: voice } } else { Cue { voice } }
  })

  sung + held(:hissing(0.2), peep.gap)
}

// A twentieth of a second is 12 ticks, and a pause of more than 120 ends a run.
test "a run is named at its fourth note of a twentieth of a second or more" (peeps: List<Peep>) {
  var listener = Listener(), chirps = 0
  for peep in peeps {
    if peep.ticks >= 12 { chirps += 1 }
    times_named = cues_of(peep).count(cue => listener.hear(cue).has(:chirps))
    expect times_named == (if peep.ticks >= 12 and chirps == 4 { 1 } else { 0 })
    if peep.gap > 120 { chirps = 0 }
  }
}

test "a chirp lasts 12 ticks or more" {
  expect calls_in(repeated(note(1500.0, 11) + held(:hissing(0.2), 1), 50)) == []
  expect calls_in(repeated(note(1500.0, 12) + held(:hissing(0.2), 1), 4)) == [:chirps]
}

test "a duet takes both whistles at once" {
  both = Cue { voice: :whistling(700.0, 1.0), second_voice: :whistling(1000.0, 1.0) }
  expect calls_in(List.filled(300, both)) == [:duet]
  expect calls_in(List.filled(300, Cue { ..both, voice: :hissing(0.3) })) == []
}

test "a breath has to be drawn in, and in one go" {
  expect calls_in(held(:inhaling(0.5), 400)) == [:breath]
  expect calls_in(held(:hissing(0.5), 400)) == []
  expect calls_in(repeated(held(:inhaling(0.5), 200) + held(:silent, 5), 3)) == []
}

test "a splutter isn't yet bubbles" {
  expect calls_in(held(:bubbling(0.5), 60)) == []
  expect calls_in(held(:bubbling(0.5), 200)) == [:bubbles]
}

test "notes that are broken up by a flood aren't chirps" {
  expect calls_in(repeated(note(900.0, 20) + held(:bubbling(0.5), 20), 8)) == [:bubbles]
}

test "a tube that's too narrow to gulp makes no run of chirps" {
  set_time_limit(120s)
  bore = each(6..=10)
  var rng = random.new(bore)
  for _ in 0..40 {
    design = Design { fill: 10 * rng.below(121), bore, cavity: 1 + rng.below(14) }
    expect (design, makes_call(:chirps, design, 0.0)) == (design, false)
  }
}

test "one smooth note isn't a run of chirps, and doesn't end a search for them"
    with test_tabs, Speaker = QuietSpeaker {} {
  set_time_limit(120s)
  tab = open_page()
  tab.type("Tube", "9")
  is_searching = each(false, true)
  if is_searching { search_for(tab, "Run of chirps") }
  expect hold_arrow(tab, :spout, 10s) == 0

  // There are 240 ticks to a second.
  expect (F64(hold_arrow(tab, :bird, 4s)) / 240.0).is_near(2.4, 0.1)
  expect found(tab) == ["Drawn breath"] and score(tab) == "1 of 6 found"
  expect tab.texts(css("#roll .name")) == ["Drawn breath"]
  expect step(tab).starts_with("Make the tube wider.") == is_searching
}

test "a narrow tube that's rocked for half a minute sighs, and doesn't chirp"
    with test_tabs, Speaker = QuietSpeaker {} {
  set_time_limit(120s)
  tab = open_page()
  shape_jar(tab, each([680, 10, 4, 0], [680, 7, 11, 0]))
  wait(15s)
  tab.click("Rock it for me")
  wait(30s)
  expect found(tab).has("Long sigh") and not found(tab).has("Run of chirps")
}

test "the second whistle can sigh alone, which is no duet"
    with test_tabs, Speaker = QuietSpeaker {} {
  set_time_limit(120s)
  tab = open_page()
  shape_jar(tab, [600, 10, 1, 6])
  var cues = cues_during(8s)
  tab.type("Tilt", "-35")
  cues.append(cues_during(10s))
  tab.type("Tilt", "35")
  cues.append(cues_during(5s))
  expect cues.any(cue => cue.second_voice.is_note()) and not cues.any(cue => cue.voice.is_note())
  expect found(tab).has("Long sigh") and not found(tab).has("Duet")
}
