// A potter's puff of breath, which tries the whistles without any help from the water.
import ./air { ticks_per_second }
import ./jar { Jar }

const puff_ticks = ticks_per_second / 2

// In microlitres a second. Much less would leave the smallest cavity over a tenth flat, and much
// more would blow the largest as sharp.
const puff_flow = 105_000

// A puff is `asked` for between ticks, and starts with the next one.
pub type Puff = spent | asked | blowing(age: Int)

pub fn Puff.ask(edit self) {
  if self is :spent { self = :asked }
}

pub fn Puff.tick(edit self) {
  self = match self {
    :spent => :spent
    :asked => :blowing(1)
    :blowing(age) => if age < puff_ticks { :blowing(age + 1) } else { :spent }
  }
}

// The jar as it's heard and shown. While a puff lasts, it takes the place of the jar's own air.
pub fn Puff.through(self, jar: Jar) -> Jar {
  if self is :blowing(_) { jar.with_outflow(puff_flow) } else { jar }
}
