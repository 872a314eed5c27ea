import math { tau }
import ./design { Design }

const sample_rate = 24_000
const samples_per_tick = 100

fn render(edit synth: Synth, ticks: Int) -> List<F64> {
  var samples = List.filled(ticks * samples_per_tick, F32(0.0))
  synth.fill(edit samples)
  samples.map(sample => F64(sample))
}

// Plays one cue for half a second.
fn play(edit synth: Synth, cue: Cue) -> List<F64> {
  var samples = List<F64>()
  for _ in 0..120 {
    synth.add([cue])
    samples.append(render(edit synth, 1))
  }

  samples
}

fn sound_of(cue: Cue) -> List<F64> {
  var synth = Synth(F64(sample_rate))
  play(edit synth, cue)
}

fn volume(samples: [F64]) -> F64 { (samples.sum(x => x * x) / F64(samples.size)).sqrt() }

// The share of a sound's power that's in a steady tone at this pitch.
fn purity(samples: [F64], pitch: F64) -> F64 {
  var sines = 0.0, cosines = 0.0
  for i, sample in samples {
    angle = tau * pitch * F64(i) / F64(sample_rate)
    sines += sample * angle.sin()
    cosines += sample * angle.cos()
  }

  2.0 * (sines.hypot(cosines) / F64(samples.size) / volume(samples)).powi(2)
}

// The volume of whatever tone is held all through a sound, at any pitch from 200 Hz up. A tone
// matches itself a quarter of a second later, give or take a cycle. Breaths and bubbles don't.
fn held_tone(samples: [F64]) -> F64 {
  var best = 0.0
  for lag in sample_rate / 4..sample_rate / 4 + sample_rate / 200 {
    var sum = 0.0
    for i in lag..samples.size { sum += samples[i] * samples[i - lag] }
    best = max(best, sum / F64(samples.size - lag))
  }

  best.sqrt()
}

fn long_sound_of(cue: Cue) -> List<F64> {
  var synth = Synth(F64(sample_rate)), samples = List<F64>()
  for _ in 0..4 { samples.append(play(edit synth, cue)) }
  samples
}

fn voices_without_a_note(strength: F64) -> List<Voice> {
  [:silent, :inhaling(strength), :hissing(strength), :bubbling(strength)]
}

test "a still jar makes no sound at all" { expect volume(sound_of(Cue {})) == 0.0 }

test "a whistle is heard as a tone at its pitch" {
  pitch = each(600.0, 2500.0)
  samples = sound_of(Cue { voice: :whistling(pitch, 1.0) })
  expect volume(samples) > 0.1 and purity(samples, pitch) > 0.9
}

test "breaths and bubbles can be heard, but have no tone near the whistle's" {
  voice = each(Voice.inhaling(0.8), Voice.hissing(0.4), Voice.bubbling(0.3))
  samples = sound_of(Cue { voice, cavity: 4 })
  expect 0.01 < volume(samples) < 0.1
  for pitch in 950..1400 by 25 { expect purity(samples, F64(pitch)) < 0.03 }
}

test "even the faintest note is a held tone, from either whistle" {
  note = Voice.whistling(each(500.0, 1234.5, 2800.0), 0.15)
  expect held_tone(long_sound_of(each(Cue { voice: note }, Cue { second_voice: note }))) > 0.01
}

test "no breath or bubbling holds a tone, at any pitch" {
  // Loud bubbles match each other a little by chance.
  (strength, limit) = each((0.05, 0.007), (1.0, 0.03))
  voice = each(voices_without_a_note(strength))
  expect held_tone(long_sound_of(Cue { voice, second_voice: voice, cavity: each(1, 14) })) < limit
}

test "no gurgle or splash holds a tone" {
  expect held_tone(long_sound_of(Cue { stream: each(-80.0, 80.0), is_splashing: true })) < 0.01
}

test "the second whistle adds nothing to the samples unless it has a note" {
  cue = Cue { voice: each(voices_without_a_note(0.5) + [:whistling(700.0, 1.0)]), stream: 40.0 }
  second_voice = each(voices_without_a_note(each(0.05, 1.0)))
  expect sound_of(Cue { ..cue, second_voice }) == sound_of(cue)
}

test "neither whistle's note is left a thirtieth of a second into whatever follows it" {
  note = Voice.whistling(each(500.0, 2800.0), 1.0)
  voice = each(voices_without_a_note(0.5))
  var sang = Synth(F64(sample_rate)), never_sang = Synth(F64(sample_rate))
  _ = play(edit sang, Cue { voice: note, second_voice: note })
  _ = play(edit never_sang, Cue {})
  heard = play(edit sang, Cue { voice, second_voice: voice })
  expected = play(edit never_sang, Cue { voice, second_voice: voice })
  for i in sample_rate / 30..heard.size { expect heard[i].is_near(expected[i], 0.001) }
}

test "water gurgles more loudly on its way back" {
  back = volume(sound_of(Cue { stream: -80.0 }))
  expect back > 0.015 and back > 3.0 * volume(sound_of(Cue { stream: 80.0 }))
}

test "a note is gone a thirtieth of a second after its air stops" {
  var synth = Synth(F64(sample_rate))
  _ = play(edit synth, Cue { voice: :whistling(900.0, 1.0) })
  expect volume(play(edit synth, Cue {})[800..1000]) < 0.001
}

test "a note outlasts a late frame, but doesn't drone on if the frames stop" {
  var synth = Synth(F64(sample_rate))
  _ = play(edit synth, Cue { voice: :whistling(900.0, 1.0) })
  expect volume(render(edit synth, 12)) > 0.1
  _ = render(edit synth, 36)
  expect volume(render(edit synth, 12)) < 0.0001
}

test "cues that pile up are skipped, so the sound doesn't fall behind the picture" {
  var synth = Synth(F64(sample_rate))
  synth.add(List.filled(1000, Cue { voice: :whistling(900.0, 1.0) }))
  synth.add(List.filled(48, Cue {}))
  expect volume(render(edit synth, 48)) == 0.0
}

test "a second after a stall, a flood ends the note within a tenth of a second" {
  note = Cue { voice: :whistling(900.0, 1.0) }
  var synth = Synth(F64(sample_rate))
  synth.add(List.filled(48, note))
  _ = play(edit synth, note)
  expect volume(play(edit synth, note)) > 0.1

  // A flooded whistle with no air to blow is silent.
  expect volume(play(edit synth, Cue {})[sample_rate / 10..]) < 0.001
}

test "a rocked jar is neither faint nor harsh" {
  var jar = Jar(Design { fill: each(450, 1200), bore: 24, cavity: each(1, 14) })
  var synth = Synth(F64(sample_rate)), peak = 0.0
  for tick in 0..720 {
    jar.tick(if tick < 360 { 35.0 } else { -35.0 })
    synth.add([cue_for(jar, jar.water)])
    for sample in render(edit synth, 1) { peak = max(peak, sample.abs()) }
  }

  expect 0.15 < peak < 0.7
}

test "two whistles are heard together, the second a shade sharp" {
  samples = sound_of(Cue { voice: :whistling(700.0, 1.0), second_voice: :whistling(1000.0, 1.0) })
  expect purity(samples, 700.0) > 0.5 and purity(samples, 1007.0) > 0.2
}

test "a splash is a quiet sound" {
  expect 0.003 < volume(sound_of(Cue { is_splashing: true })) < 0.03
}

test "a cue has the jar's own cavity, which colors its breath" {
  jar = Jar(Design { fill: 450, bore: 19, cavity: 9, second_cavity: 4 })
  expect cue_for(jar, jar.water) == Cue { cavity: 9 }
}
