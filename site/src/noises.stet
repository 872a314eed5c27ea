// The three things that the jar's sound is made of: a tone, a breath and a bubble. Each gives one
// sample at a time, and `step` is the length of a sample in seconds.
import math { pi, tau }

// A tone takes about this many seconds to follow a change, which is just enough to avoid a click.
const tone_lag = 0.004
const breath_lag = 0.007

// A clay whistle's note is almost a pure tone.
pub data Tone { phase: F64 = 0.0, pitch: F64 = 1000.0, level: F64 = 0.0 }

pub fn Tone.sing(edit self, pitch: F64, level: F64, step: F64) -> F64 {
  if @level < 0.001 { @pitch = pitch }
  @pitch += (pitch - @pitch) * step / tone_lag
  @fade_to(level, step)
}

pub fn Tone.rest(edit self, step: F64) -> F64 {
  // A tone that isn't sung only fades, and once it has faded it adds nothing at all.
  claim if 0.0 <= old @level <= 1.0 and 0.0 <= step <= 0.001 { @level <= old @level }
  claim if @level < 0.00001 { result == 0.0 }

  @fade_to(0.0, step)
}

fn Tone.fade_to(edit self, level: F64, step: F64) -> F64 {
  @level += (level - @level) * step / tone_lag
  if @level < 0.00001 { return 0.0 }
  @phase = (@phase + tau * @pitch * step).floor_mod(tau)
  overtones = 0.07 * (2.0 * @phase).sin() + 0.03 * (3.0 * @phase).sin()
  @level * (@phase.sin() + @level * overtones)
}

// A breath is noise, of which a band around `centre` hertz is kept. `spread` is that band's width,
// as a share of its centre.
pub data Band { centre: F64, spread: F64, level: F64 }
pub data Breath { low: F64 = 0.0, band: F64 = 0.0, level: F64 = 0.0 }

// This is a state-variable filter, scaled so that a narrow band is as loud as a wide one.
pub fn Breath.blow(edit self, wanted: Band, noise: F64, step: F64) -> F64 {
  @level += (wanted.level - @level) * step / breath_lag
  tuning = min(2.0 * (pi * wanted.centre * step).sin(), 0.9)
  @low += tuning * @band
  @band += tuning * (noise - @low - wanted.spread * @band)
  @level * @band * (wanted.spread / tuning).sqrt()
}

// A bubble rings for a few dozen cycles, and its pitch climbs as it nears the surface.
pub data Bubble { pitch: F64, level: F64, age: F64 = 0.0 }

const bubble_cycles = 45.0

pub fn Bubble.ring(edit self, step: F64) -> F64 {
  @age += step
  cycles = @age * @pitch
  envelope = min(cycles, 1.0) * (-6.0 * cycles / bubble_cycles).exp()
  @level * envelope * (tau * cycles * (1.0 + 0.6 * cycles / bubble_cycles)).sin()
}

pub fn Bubble.has_burst(self) -> Bool { @age * @pitch > bubble_cycles }
