// A potter's puff of breath, which tries the whistles without any help from the water.
import ./air { ticks_per_second }
import ./jar { Jar }

const puff_ticks = ticks_per_second / 2

// A page's first press also starts its sound, which takes a moment. The puff waits so as to be
// heard whole, but only for this long, since the sound may never come.
const longest_wait = ticks_per_second

// In microlitres a second. Much less would leave the smallest cavity over a tenth flat, and much
// more would blow the largest as sharp.
const puff_flow = 105_000

// Both counts are in ticks.
pub type Puff = spent | asked(waited: Int) | blowing(age: Int)

pub fn Puff.ask(edit self) {
  if self is :spent { self = :asked(0) }
}

pub fn Puff.tick(edit self, is_sound_starting: Bool) {
  self = match self {
    :spent => :spent
    :asked(waited) if is_sound_starting and waited < longest_wait => :asked(waited + 1)
    :asked(_) => :blowing(1)
    :blowing(age) => if age < puff_ticks { :blowing(age + 1) } else { :spent }
  }
}

// The jar as it's heard and shown. While a puff lasts, it takes the place of the jar's own air.
pub fn Puff.through(self, jar: Jar) -> Jar {
  if self is :blowing(_) { jar.with_outflow(puff_flow) } else { jar }
}
