// A potter's puff of breath, which tries the whistles without any help from the water.
import ./air { ticks_per_second }
import ./design { Cavity }
import ./jar { Jar }
import ./whistle { Voice }

const puff_ticks = ticks_per_second / 2

// A page's first press also starts its sound, which takes a moment. The puff waits so as to be
// heard whole, but only for this long, since the sound may never come.
const longest_wait = ticks_per_second

// In microlitres a second. Much less would leave the smallest cavity over a tenth flat, and much
// more would blow the largest as sharp.
const puff_flow = 105_000

// Both counts are in ticks.
pub type Puff = spent | asked(waited: Int) | blowing(age: Int)

pub fn Puff.ask(edit self) {
  // A press during a puff does nothing, and any other starts one.
  claim if old self is :spent { self is :asked(0) } else { self == old self }

  if self is :spent { self = :asked(0) }
}

pub fn Puff.tick(edit self, is_sound_starting: Bool) {
  // Once it has begun, it blows for 120 ticks in a row, which is half a second.
  claim match old self {
    :spent => self is :spent
    :asked(waited) => {
      self is :blowing(1) or is_sound_starting and waited < 240 and self == :asked(waited + 1)
    }
    :blowing(age) => if age < 120 { self == :blowing(age + 1) } else { self is :spent }
  }

  self = match self {
    :spent => :spent
    :asked(waited) if is_sound_starting and waited < longest_wait => :asked(waited + 1)
    :asked(_) => :blowing(1)
    :blowing(age) => if age < puff_ticks { :blowing(age + 1) } else { :spent }
  }
}

// The jar as it's heard and shown. While a puff lasts, it takes the place of the jar's own air.
pub fn Puff.through(self, jar: Jar) -> Jar {
  claim if self is not :blowing(_) { identical(result, jar) }
  claim identical(result, jar.with_outflow(result.outflow))

  // Whatever the tube, the water and its air are doing, each open whistle sings unless it's
  // flooded.
  claim if self is :blowing(_) and not jar.is_flooded() {
    is_in_tune(result.voice(), jar.design.cavity)
      and if jar.design.second_cavity is some(small) { is_in_tune(result.second_voice(), small) }
  }

  claim if jar.is_flooded() {
    not result.voice().is_note() and not result.second_voice().is_note()
  }

  if self is :blowing(_) { jar.with_outflow(puff_flow) } else { jar }
}

spec fn is_in_tune(voice: Voice, cavity: Cavity) -> Bool {
  natural = whistle.natural_pitch(cavity)
  voice is :whistling(pitch, _) and 0.9 * natural <= pitch <= 1.1 * natural
}
