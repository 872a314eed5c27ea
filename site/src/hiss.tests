import ./whistle { Voice }

const hiss = Cue { voice: :hissing(0.2) }
const note = Cue { voice: :whistling(900.0, 1.0) }

// Whether the words show after each cue has been held for its number of ticks.
fn complains_after(stretches: [(Cue, Int)]) -> Bool {
  var watch = HissWatch()
  for (cue, ticks) in stretches {
    for _ in 0..ticks { watch.hear(cue) }
  }

  watch.says_air_is_too_slow()
}

test "it takes two seconds of hissing in all, after the first half second" {
  expect not complains_after([(hiss, 599)]) and complains_after([(hiss, 600)])
  pause = Cue { voice: each(Voice.silent, Voice.inhaling(0.5), Voice.bubbling(0.5)) }
  expect not complains_after([(hiss, 300), (pause, 2000), (hiss, 299)])
  expect complains_after([(hiss, 300), (pause, 2000), (hiss, 300), (pause, 2000)])
}

test "a note from either whistle ends the complaint for good, unless the old shape sang it" {
  sung = each(note, Cue { ..hiss, second_voice: note.voice })
  expect not complains_after([(hiss, 600), (sung, 1)])
  expect not complains_after([(sung, 121), (hiss, 2000)])
  expect complains_after([(sung, 120), (hiss, 480)])
}
