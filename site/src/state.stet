// All that the exhibit remembers: the visit, and how it's being heard and shown.
import ./jar { Jar }
import ./paper { Paper }
import ./puff { Puff }
import ./specks { Specks }
import ./synth { Cue }
import ./visit { Visit }

// The defaults are the opening state.
pub data State {
  visit: Visit = Visit(),
  puff: Puff = :spent,
  specks: Specks = Specks {},
  paper: Paper = Paper(),
  is_muted: Bool = false,
  is_cut_open: Bool = true,
}

// Moves everything on by one tick, and returns all that there is to hear.
pub fn State.tick(edit self, is_sound_starting: Bool) -> Cue {
  // The cue has the voices of the jar as this tick leaves it, with any puff blowing through it.
  claim Puff.tick.calls.size == 1
  claim every Puff.tick(breath, _) returned _ {
    identical(result.voice, breath.through(@visit.jar).voice())
      and identical(result.second_voice, breath.through(@visit.jar).second_voice())
  }

  // The visit takes one tick of its own, which is told nothing of a puff, and nothing else changes
  // it. So a puff moves no water, slider, hand or tilt, and changes no mark, message or search.
  claim Visit.tick.calls.size == 1
  claim before Visit.tick(started) { identical(started, old @visit) }
  claim every Visit.tick(ended) returned _ { identical(@visit, ended) }

  before = @visit.jar.water
  calls = @visit.tick()
  blown = @blow(is_sound_starting)
  cue = synth.cue_for(blown, before)
  @specks.tick(blown, before)
  @paper.trace(cue)
  for call in calls { @paper.name(call) }
  cue
}

// Moves any puff on, and returns the jar as it's then heard and shown.
fn State.blow(edit self, is_sound_starting: Bool) -> Jar {
  @puff.tick(is_sound_starting)
  @puff.through(@visit.jar)
}
