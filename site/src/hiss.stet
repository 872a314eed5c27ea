// Notices a jar that has only hissed since it was last shaped.
import ./air { ticks_per_second }
import ./synth { Cue }

// Just after a jar is shaped, it's still spending the air that its old shape squeezed.
const settling_ticks = ticks_per_second / 2
const patience_ticks = 2 * ticks_per_second

pub type HissWatch { age: Int = 0, hiss_ticks: Int = 0, has_sung: Bool = false }
  claim @hiss_ticks >= 0 and if @has_sung { @hiss_ticks == 0 }

// Starts on a jar that has just been shaped.
pub fn HissWatch.new() -> HissWatch { HissWatch {} }

pub fn HissWatch.says_air_is_too_slow(self) -> Bool { @hiss_ticks >= patience_ticks }

// Forgets the hissing so far. A note is still remembered.
pub fn HissWatch.excuse(edit self) { @hiss_ticks = 0 }

pub fn HissWatch.hear(edit self, cue: Cue) {
  // Half a second is 120 ticks. After that, a note ends the complaint until the jar is next shaped.
  spec is_note = cue.voice is :whistling(_, _) or cue.second_voice is :whistling(_, _)
  claim @has_sung == (old @has_sung or old @age >= 120 and is_note)

  // Only a hiss counts toward it.
  claim @hiss_ticks <= old @hiss_ticks + (if cue.voice is :hissing(_) { 1 } else { 0 })

  if @age < settling_ticks {
    @age += 1
    return
  }

  if cue.voice.is_note() or cue.second_voice.is_note() { @has_sung = true }
  if @has_sung { @hiss_ticks = 0 } else if cue.voice is :hissing(_) { @hiss_ticks += 1 }
}
