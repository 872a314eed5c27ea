const singing = Cue { voice: :whistling(1000.0, 1.0) }

fn trace_for(edit paper: Paper, cue: Cue, seconds: Int) {
  for _ in 0..seconds * ticks_per_second { paper.trace(cue) }
}

test "the paper moves during a sound and a moment after, and is otherwise still" {
  var paper = Paper()
  trace_for(edit paper, Cue {}, 5)
  expect paper.length == 0
  trace_for(edit paper, singing, 2)
  expect paper.length == 160
  trace_for(edit paper, Cue {}, 5)
  expect paper.length == 187
}

test "a long song keeps all that's in view, and no more" {
  var paper = Paper()
  for _ in 0..60 {
    trace_for(edit paper, singing, 1)
    paper.name(:sigh)
  }

  expect paper.sheets.size == 11 and paper.sheets[0].start == 49 * 80

  // Names that are a second apart would touch, so every other one is written.
  expect paper.names.map(name => name.column / 80) == [49, 51, 53, 55, 57, 59]
}
