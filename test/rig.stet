// A jar that's poured, rocked and listened to without the page, for tests of many minutes or jars.
// It's written apart from the page's own tick, so that one slip can't change both.
import /site/src/hand { Hand }
import /site/src/jar { Jar }
import /site/src/jug { Jug }
import /site/src/listener { Call, Listener }
import /site/src/synth

pub data Rig {
  jar: Jar,
  hand: Hand = :away,
  is_call_playing: Bool = false,
  jug: Jug = Jug(),
  listener: Listener = Listener(),
}

// Returns the calls that are recognized in this tick.
pub fn Rig.tick(edit self) -> List<Call> {
  @jug.tick(edit @jar, @is_call_playing)
  @hand.tick(@jar.outflow)
  @jar.tick(@hand.aim())
  @listener.hear(synth.cue_for(@jar, @jar.water))
}
