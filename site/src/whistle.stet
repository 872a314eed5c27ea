// What a whistle does with the air that passes through it. A flow is in microlitres a second, and
// is positive on the way out of the jar.
import ./design { Cavity }

// Air that's slower than this can't be heard at all.
const faintest_flow = 3000

// A pitch is in hertz. A loudness or a strength runs from 0 to 1.
pub type Voice =
  | silent
  | inhaling(strength: F64)
  | hissing(strength: F64)
  | whistling(pitch: F64, loudness: F64)
  | bubbling(strength: F64)

pub fn Voice.is_note(self) -> Bool { self is :whistling(_, _) }

pub fn voice_of(cavity: Cavity, outflow: Int, is_flooded: Bool) -> Voice {
  claim (result is :whistling(_, _)) == (not is_flooded and outflow >= least_flow(cavity))
  claim if is_flooded { result is :bubbling(_) | :silent }
  claim (result is :bubbling(_)) == (is_flooded and outflow.abs() >= 3000)
  claim (result is :inhaling(_)) == (not is_flooded and outflow <= -3000)

  // However it's tuned, no whistle sings on still air, an indrawn breath or a trickle.
  claim if outflow < 20_000 { result is not :whistling(_, _) }

  if -faintest_flow < outflow < faintest_flow { return :silent }
  strength = (F64(outflow).abs() / 90_000.0).tanh()
  if is_flooded { return :bubbling(strength) }
  if outflow < 0 { return :inhaling(strength) }
  if outflow < least_flow(cavity) { return :hissing(strength) }

  // A note begins faint and flat, and swells and sharpens as it's blown harder.
  excess = F64(outflow) / F64(least_flow(cavity)) - 1.0
  :whistling(
    natural_pitch(cavity) * (0.8 + 0.36 * excess / (excess + 0.9)),
    0.15 + 0.85 * (1.6 * excess).tanh(),
  )
}

// The slowest flow that sounds a note. A small cavity rings faster, so it needs a faster jet.
pub fn least_flow(cavity: Cavity) -> Int {
  // Every whistle can be sounded by an ordinary tilt, which drives out about 100 ml a second.
  claim 20_000 <= result <= 80_000

  (12 + 190 / (cavity + 2)) * 1000
}

// A hollow with one small opening is a Helmholtz resonator, which drops an octave each time that
// it's made four times as large.
pub fn natural_pitch(cavity: Cavity) -> F64 { 2400.0 / F64(cavity).sqrt() }
