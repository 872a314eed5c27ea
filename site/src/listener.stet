// Listens to the jar a tick at a time, and names its calls as a birdwatcher would.
import ./air { ticks_per_second }
import ./synth { Cue }

pub type Call = sigh | warble | chirps | duet | breath | bubbles

// What it takes to count as each call.
const sigh_ticks = 3 * ticks_per_second
const warble_dips = 5
const chirps_in_a_run = 4
const duet_ticks = ticks_per_second
const breath_ticks = 3 * ticks_per_second / 2
const bubble_ticks = ticks_per_second / 2

// A dying note flickers on and off, and a flicker is too short to hear as a note of its own.
const shortest_chirp_ticks = ticks_per_second / 20

// A phrase is over after this long without a note or a bubble.
const pause_ticks = ticks_per_second / 2

// A pitch has turned once it has moved back by this ratio, which is a quarter of a semitone.
const audible_change = 1.015

// One unbroken note, which has lasted for `ticks`. `extreme` is its highest pitch while it's
// rising, and its lowest otherwise.
data Note {
  ticks: Int = 1,
  extreme: F64,
  is_rising: Bool = true,
  dips: Int = 0,
  steady_ticks: Int = 0,
}

data Phrase { chirps: Size = 0, duet_ticks: Int = 0, bubble_ticks: Int = 0, quiet_ticks: Int = 0 }

pub type Listener { note: Note? = none, phrase: Phrase = Phrase {}, breath_ticks: Int = 0 }

pub fn Listener.new() -> Listener { Listener {} }

// Returns the calls that have just been recognized, which they are while they're still sounding.
pub fn Listener.hear(edit self, cue: Cue) -> List<Call> {
  // A note counts as a chirp only in its twelfth unbroken tick, which is a twentieth of a second.
  spec is_note = cue.voice is :whistling(_, _) or cue.second_voice is :whistling(_, _)
  claim @note_ticks() == (if is_note { old @note_ticks() + 1 } else { 0 })
  claim @phrase.chirps <= old @phrase.chirps + (if @note_ticks() == 12 { 1 } else { 0 })

  // A run is named just as its fourth chirp counts.
  claim result.has(:chirps)
    == (old @phrase.chirps == 3 and @note_ticks() == 12 and cue.voice is not :bubbling(_))

  before = self
  @follow_note(cue)
  @follow_phrase(cue)
  @breath_ticks = if cue.voice is :inhaling(_) { @breath_ticks + 1 } else { 0 }
  Call.all.filter(call => @is_hearing(call) and not before.is_hearing(call))
}

fn Listener.note_ticks(self) -> Int { @note?.ticks else 0 }

fn Listener.is_hearing(self, call: Call) -> Bool {
  match call {
    :sigh => @note is some(note) and note.steady_ticks >= sigh_ticks
    :warble => @note is some(note) and note.dips >= warble_dips
    :chirps => @phrase.chirps >= chirps_in_a_run
    :duet => @phrase.duet_ticks >= duet_ticks
    :breath => @breath_ticks >= breath_ticks
    :bubbles => @phrase.bubble_ticks >= bubble_ticks
  }
}

// The ear follows the first whistle, or the second if that's singing alone.
fn Listener.follow_note(edit self, cue: Cue) {
  :whistling(pitch, _) = (if cue.voice.is_note() { cue.voice } else { cue.second_voice }) else {
    @note = none
    return
  }

  if edit @note is some(note) { note.follow(pitch) } else { @note = Note { extreme: pitch } }
}

fn Note.follow(edit self, pitch: F64) {
  @ticks += 1
  @steady_ticks += 1
  @extreme = if @is_rising { max(@extreme, pitch) } else { min(@extreme, pitch) }
  if @is_rising and pitch * audible_change < @extreme {
    self = Note { ..self, extreme: pitch, is_rising: false }
  } else if not @is_rising and pitch > @extreme * audible_change {
    self = Note { ticks: @ticks, extreme: pitch, dips: @dips + 1 }
  }
}

fn Listener.follow_phrase(edit self, cue: Cue) {
  is_bubbling = cue.voice is :bubbling(_)
  if @note_ticks() == shortest_chirp_ticks { @phrase.chirps += 1 }
  if cue.voice.is_note() and cue.second_voice.is_note() { @phrase.duet_ticks += 1 }

  // A whistle that splutters as it floods isn't chirping, so its notes don't add up.
  if is_bubbling {
    @phrase = Phrase { ..@phrase, chirps: 0, bubble_ticks: @phrase.bubble_ticks + 1 }
  }

  @phrase.quiet_ticks = if @note is none and not is_bubbling { @phrase.quiet_ticks + 1 } else { 0 }
  if @phrase.quiet_ticks > pause_ticks { @phrase = Phrase {} }
}
