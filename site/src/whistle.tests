fn pitch_of(cavity: Cavity, outflow: Int) -> F64 {
  :whistling(pitch, _) = voice_of(cavity, outflow, false) else panic("it isn't whistling")
  pitch
}

test "a 4 ml whistle starts to sing at 43 ml a second" {
  expect voice_of(4, 42_999, false) is :hissing(_)
  expect voice_of(4, 43_000, false) is :whistling(_, _)
  expect voice_of(4, -43_000, false) is :inhaling(_)
  expect voice_of(4, 0, false) is :silent
}

test "a flooded whistle bubbles however hard it's blown" {
  expect voice_of(4, each(5000, 43_000, 900_000, -43_000), true) is :bubbling(_)
  expect voice_of(4, 0, true) is :silent
}

test "a cavity four times as large sings an octave lower" {
  expect natural_pitch(1) == 2400.0 and natural_pitch(4) == 1200.0
}

test "a note starts flat, and rises as it's blown harder" {
  expect pitch_of(4, 43_000).is_near(960.0, 0.01)
  expect pitch_of(4, 43_000) < pitch_of(4, 60_000) < pitch_of(4, 120_000)
}

test "no flow makes a note shrill or too loud" (cavity: Cavity, outflow: i32) {
  if voice_of(cavity, outflow, false) is :whistling(pitch, loudness) {
    expect 500.0 <= pitch <= 2800.0 and 0.0 < loudness <= 1.0
  }
}
