// A jar that's poured, rocked and listened to without the page, for tests of many minutes or jars.
// It's written apart from the page's own tick, so that one slip can't change both.
import /site/src/air { ticks_per_second }
import /site/src/design { Design }
import /site/src/hand { Hand, Rock }
import /site/src/jar { Jar }
import /site/src/jug { Jug }
import /site/src/listener { Call, Listener }
import /site/src/synth

pub data Rig {
  jar: Jar,
  hand: Hand = :away,
  is_call_playing: Bool = false,
  jug: Jug = Jug(),
  listener: Listener = Listener(),
}

// Returns the calls that are recognized in this tick.
pub fn Rig.tick(edit self) -> List<Call> {
  @jug.tick(edit @jar, @is_call_playing)
  @hand.tick(@jar.outflow)
  @jar.tick(@hand.aim())
  @listener.hear(synth.cue_for(@jar, @jar.water))
}

// Whether "Rock it for me" makes the call in time, once the jar has been held at this tilt.
pub fn makes_call(call: Call, design: Design, tilt: F64) -> Bool {
  var rig = Rig { jar: Jar(design), hand: :rocking(Rock { toward: :bird }) }
  for _ in 0..3 * ticks_per_second { rig.jar.tick(tilt) }
  for _ in 0..30 * ticks_per_second {
    if rig.tick().has(call) { return true }
  }

  false
}
