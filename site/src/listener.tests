import ./whistle { Voice }

fn held(voice: Voice, ticks: Int) -> List<Cue> { List.filled(ticks, Cue { voice }) }
fn note(pitch: F64, ticks: Int) -> List<Cue> { held(:whistling(pitch, 1.0), ticks) }

fn repeated(cues: [Cue], times: Int) -> List<Cue> {
  var all = List<Cue>()
  for _ in 0..times { all.extend(cues) }
  all
}

fn calls_in(cues: [Cue]) -> List<Call> {
  var listener = Listener()
  cues.flat_map(cue => listener.hear(cue))
}

test "a steady note is a sigh once it has lasted three seconds, and is named only once" {
  expect calls_in(note(700.0, 700)) == []
  expect calls_in(note(700.0, 2000)) == [:sigh]
}

test "a note that keeps dipping is a warble, however long it lasts" {
  expect calls_in(repeated(note(900.0, 20) + note(860.0, 10), 40)) == [:warble]
  expect calls_in(repeated(note(900.0, 20) + note(895.0, 10), 40)) == [:sigh]
}

test "four notes are a run of chirps only if they come close together" {
  expect calls_in(repeated(note(1500.0, 20) + held(:hissing(0.2), 20), 3)) == []
  expect calls_in(repeated(note(1500.0, 20) + held(:hissing(0.2), 20), 4)) == [:chirps]
  expect calls_in(repeated(note(1500.0, 20) + held(:silent, 200), 9)) == []
}

test "a duet takes both whistles at once" {
  both = Cue { voice: :whistling(700.0, 1.0), second_voice: :whistling(1000.0, 1.0) }
  expect calls_in(List.filled(300, both)) == [:duet]
  expect calls_in(List.filled(300, Cue { ..both, voice: :hissing(0.3) })) == []
}

test "a breath has to be drawn in, and in one go" {
  expect calls_in(held(:inhaling(0.5), 400)) == [:breath]
  expect calls_in(held(:hissing(0.5), 400)) == []
  expect calls_in(repeated(held(:inhaling(0.5), 200) + held(:silent, 5), 3)) == []
}

test "a splutter isn't yet bubbles" {
  expect calls_in(held(:bubbling(0.5), 60)) == []
  expect calls_in(held(:bubbling(0.5), 200)) == [:bubbles]
}

test "notes that are broken up by a flood aren't chirps" {
  expect calls_in(repeated(note(900.0, 20) + held(:bubbling(0.5), 20), 8)) == [:bubbles]
}
