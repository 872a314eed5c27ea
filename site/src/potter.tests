// Searches on the page: the potter's steps, where they lead, and how a search begins and ends.
import test_tabs { BrowserTab, becomes_true, css, wait }
import /test/visitor
import ./page {
  QuietSpeaker, adds_up, cues_during, drawn_tilt, figures, follow_to_rocking, found, heard,
  hold_arrow, marked, numbers_in, open_page, praise, press_call, readings, score, search_for,
  shape_jar, step, titles,
}
import ./speaker { Speaker }
import ./synth { Cue }

with test_tabs, Speaker = QuietSpeaker {}

fn rock_until_found(tab: BrowserTab, title: Str, limit: Duration = 30s) {
  rocking_step = step(tab)
  tab.click("Rock it for me")
  expect becomes_true(limit, () => {
    expect adds_up(tab)
    step(tab) != rocking_step
  })

  expect step(tab) == "" and found(tab).has(title) and tab.is_visible(praise(title))
}

test "the opening jar only has to be rocked for its chirps, which then stay found" {
  tab = open_page()
  search_for(tab, "Run of chirps")
  expect follow_to_rocking(tab) == [] and tab.texts(css("button.asked")) == ["Rock it for me"]
  start = Clock.now()
  rock_until_found(tab, "Run of chirps", limit: 2s)
  expect score(tab) == "1 of 6 found"
  wait(start + 5s - Clock.now())
  expect found(tab) == ["Run of chirps", "Drawn breath"]
  press_call(tab, "Run of chirps")
  wait(3s)
  expect found(tab) == ["Run of chirps", "Drawn breath"] and tab.count(css(".heard, .praise")) == 0
}

test "from the opening jar, each other call needs one slider at most, at either end of its mark" {
  set_time_limit(120s)
  tab = open_page()
  (title, moved) = each(
    ("Drawn breath", ""),
    ("Warble", "Tube"),
    ("Duet", "Second whistle"),
    ("Bubbles", "Water"),
    ("Long sigh", "Tube"),
  )

  search_for(tab, title)
  expect follow_to_rocking(tab, is_high_end: each(false, true)).join(", ") == moved
  rock_until_found(tab, title)
}

test "from the opening jar, rocking by hand as the step says finds each call too" {
  set_time_limit(120s)
  tab = open_page()
  title = each(titles)
  search_for(tab, title)
  _ = follow_to_rocking(tab)
  words = step(tab)
  _ = hold_arrow(tab, visitor.side_to_hold(words, false), 6s)
  _ = hold_arrow(tab, visitor.side_to_hold(words, true), 10s)
  expect tab.is_visible(praise(title))
}

test "a search on a borrowed jar brings back the visitor's own, fresh and still" {
  tab = open_page()
  tab.type("Tube", "22")
  tab.type("Whistle cavity", "5")
  press_call(tab, "Warble")
  wait(3s)
  press_call(tab, "Duet")
  wait(5s)
  if each(true, false) {
    press_call(tab, "Duet")
    tab.type("Tilt", "35")
    wait(3s)
  }

  // The duet's note is long enough to be a sigh too.
  expect heard(tab) == ["Long sigh", "Warble", "Duet"]
  expect score(tab) == "0 of 6 found"
  search_for(tab, "Bubbles")
  expect readings(tab) == ["450 ml", "22 mm wide", "5 ml, near 1,073 Hz", "plugged"]
  expect cues_during(3s).all(cue => cue.voice is :silent)
  expect tab.texts(css(".sum dd"))[3..] == ["0", "450 ml"]
  expect drawn_tilt(tab) == 0.0 and tab.is_visible("Rock it for me")
}

test "a jar that's shaped just like a call's is the visitor's own, muted or not" {
  tab = open_page()
  tab.click("Mute")
  shape_jar(tab, [480, 13, 7, 0])
  search_for(tab, "Warble")
  expect follow_to_rocking(tab) == []
  rock_until_found(tab, "Warble")
}

test "the bubbles are found from a jar that has spilled, and is tipped with its spout full" {
  set_time_limit(120s)
  tab = open_page()
  shape_jar(tab, [1200, 24, 14, 6])
  tab.type("Tilt", "35")
  wait(60s)
  expect figures(tab)[3] > 400
  tab.type("Tilt", "-35")
  wait(each(100ms, 8s))
  search_for(tab, "Bubbles")
  expect tab.texts(css("button.asked")) == ["Pour the spill back"]
  expect follow_to_rocking(tab) == ["Pour the spill back"]
  rock_until_found(tab, "Bubbles")
}

test "each call is found from a dry jar with the narrowest tube and the smallest cavity" {
  set_time_limit(120s)
  tab = open_page()
  shape_jar(tab, [0, 6, 1, 0])
  wait(3s)
  title = each(titles)
  search_for(tab, title)
  expect follow_to_rocking(tab, is_high_end: each(false, true)).has("Water")
  rock_until_found(tab, title)
}

test "the advice follows an overshoot, and a change that it didn't ask for" {
  tab = open_page()
  search_for(tab, "Warble")
  expect step(tab)
    == "Make the tube narrower. Small gulps shake a note but don't stop it. Set Tube between 12 and 14 mm."
  tab.type("Tube", "9")
  expect step(tab)
    == "Make the tube wider. Then air can gulp back and shake the note. Set Tube between 12 and 14 mm."
  tab.type("Tube", "13")
  expect step(tab).starts_with("Rock it!")
  tab.type("Whistle cavity", "1")
  expect step(tab).starts_with("Make the cavity larger.") and marked(tab) == ["Whistle cavity"]
}

test "a search runs alone, and ends unpraised at Give up, a play button or Start again" {
  tab = open_page()
  search_for(tab, "Warble")
  search_for(tab, "Duet")
  expect tab.texts(css(".potter h2")) == ["Finding Duet"] and marked(tab) == ["Second whistle"]
  match each("Give up", "Give up: Duet", "Start again", "play") {
    "play" => press_call(tab, "Duet")
    button => tab.click(button)
  }

  wait(3s)
  expect tab.count(css(".step, .mark, .sought, .praise, .found")) == 0
}

test "the congratulations stay until the next search, which may be for a call that's found" {
  set_time_limit(120s)
  tab = open_page()
  chirps = "Run of chirps"
  search_for(tab, chirps)
  rock_until_found(tab, chirps, limit: 2s)
  always(
    () => tab.is_visible(praise(chirps)),
    () => {
      tab.type("Tube", "20")
      tab.click("Try the whistle")
      wait(5s)
    },
  )

  search_for(tab, chirps)
  expect not tab.is_visible(praise(chirps)) and step(tab).starts_with("Rock it!")
  expect becomes_true(8s, () => tab.is_visible(praise(chirps)))
  expect score(tab) == "2 of 6 found" and found(tab) == [chirps, "Drawn breath"]
}

test "another call is found along the way, and doesn't end the search" {
  tab = open_page()
  search_for(tab, "Duet")
  tab.click("Rock it for me")
  first_step = step(tab)
  always(() => step(tab) == first_step, () => wait(6s))
  expect found(tab) == ["Run of chirps", "Drawn breath"]
}

// All that's played while the visitor's own jar is filled, tipped and spilled.
fn sound_of_a_spill(tab: BrowserTab, searches: [Str]) -> List<Cue> {
  tab.click("Start again")
  tab.type("Water", "1100")
  tab.type("Tilt", "35")
  var cues = List<Cue>()
  for i in 0..6 {
    if searches.get(i) is some(title) { search_for(tab, title) }
    cues.append(cues_during(1s))
  }

  cues
}

test "searching the visitor's own jar changes nothing that it does" {
  tab = open_page()
  wait(1s)
  expect sound_of_a_spill(tab, titles)[..1400] == sound_of_a_spill(tab, [])[..1400]
}

// Where a slider is put within its mark.
type Aim = low | middle | high

test "on a 9 mm tube, the bubbles are found by hand within a minute and one pouring back" {
  set_time_limit(120s)
  tab = open_page()
  tab.type("Tube", "9")
  search_for(tab, "Bubbles")
  aim = each(Aim.all)
  while marked(tab).first() is some(slider) {
    ends = numbers_in(step(tab))
    tab.type(slider, "{ends[0] + (ends[1] - ends[0]) * Int(aim) / 2}")
  }

  expect becomes_true(20s, () => tab.texts(css(".total dd")) == readings(tab)[..1])
  deadline = Clock.now() + 1m
  var pours = 0, has_water_stopped = false
  while step(tab) != "" and Clock.now() < deadline {
    if step(tab).contains("Pour the spill back") {
      tab.click("Pour the spill back")
      pours += 1
      has_water_stopped = false
      _ = becomes_true(10s, () => tab.texts(css(".in-spill dd")) == ["0"])
      continue
    }

    before = figures(tab)
    _ = hold_arrow(tab, visitor.side_to_hold(step(tab), has_water_stopped), 1s)
    if figures(tab) == before { has_water_stopped = true }
  }

  expect pours <= 1 and tab.is_visible(praise("Bubbles"))
}
