// How the jar swings on its pivot, and how its water sloshes in answer. Angles are in degrees.
import ./air { tick_seconds }
import ./shape { greatest_tilt }

// These two are in radians a second.
const swing_rate = 8.0
const slosh_rate = 14.0

const slosh_damping = 2.0
const greatest_slosh = 10.0

// How hard a change in the jar's spin throws the water aside.
const slosh_coupling = 0.7

// `slosh` is the lean of the water's surface from the horizontal.
pub data Sway { tilt: F64 = 0.0, spin: F64 = 0.0, slosh: F64 = 0.0, slosh_spin: F64 = 0.0 }

// A jar of water is heavy, so it eases toward the angle that the hand aims for.
pub fn Sway.follow(edit self, aim: F64) {
  gap = aim.clamp(-greatest_tilt, greatest_tilt) - @tilt
  pull = swing_rate * (swing_rate * gap - 2.0 * @spin)
  @spin += pull * tick_seconds
  @tilt += @spin * tick_seconds

  settling = slosh_rate * slosh_rate * @slosh + slosh_damping * @slosh_spin
  @slosh_spin += (slosh_coupling * pull - settling) * tick_seconds
  @slosh = (@slosh + @slosh_spin * tick_seconds).clamp(-greatest_slosh, greatest_slosh)
}

// The angle between the jar and its water's surface.
pub fn Sway.slant(self) -> F64 { @tilt - @slosh }
