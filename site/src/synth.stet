// Turns what the jar is doing into samples. This runs on the browser's audio thread.
import ./air { tick_seconds }
import ./design { Cavity }
import ./jar { Jar }
import ./noises { Band, Breath, Bubble, Tone }
import ./water { Water }
import ./whistle { Voice }

// Cues arrive a frame's worth at a time. The synth hurries when it's more than `easy_backlog` cues
// behind, and skips the oldest beyond `longest_backlog`.
const easy_backlog = 10
const longest_backlog = 48

// A cue is held for this many ticks if the next is late. After that the jar must have stopped, as
// it does in a hidden tab.
const longest_hold = 24

// No potter could make two whistles quite alike, so a matched pair beats.
const second_sharpness = 1.007

// What there is to hear during one tick. `stream` is the water's flow toward the bird, in
// millilitres a second.
pub data Cue {
  voice: Voice = :silent,
  second_voice: Voice = :silent,
  cavity: Cavity = 1,
  stream: F64 = 0.0,
  starts_gulp: Bool = false,
  is_splashing: Bool = false,
}

// `before` is the jar's water as it was a tick ago.
pub fn cue_for(jar: Jar, before: Water) -> Cue {
  claim identical(result.voice, jar.voice()) and identical(result.second_voice, jar.second_voice())

  // Nobody hears a note from under water, or from air that's still, drawn in or only a trickle.
  claim if jar.is_flooded() or jar.outflow < 20_000 {
    result.voice is not :whistling(_, _) and result.second_voice is not :whistling(_, _)
  }

  Cue {
    voice: jar.voice(),
    second_voice: jar.second_voice(),
    cavity: jar.design.cavity,
    stream: F64(jar.stream) / 1000.0,
    starts_gulp: jar.gulper.gulp?.age == 0,
    is_splashing: jar.water.has_gained_on(before) or jar.water.spill > before.spill,
  }
}

// Cues on their way to the audio thread. Other files can't read them back out, and so can't change,
// reorder or pick among them.
pub type Batch { cues: List<Cue> = [] }

pub fn Batch.new() -> Batch {
  claim result.cues.is_empty()

  Batch {}
}

pub fn Batch.is_empty(self) -> Bool { @cues.is_empty() }
pub fn Batch.extend(edit self, cues: [Cue]) { @cues.extend(cues) }
pub spec fn Batch.items(self) -> [Cue] { @cues }

pub type Synth {
  step: F64,
  waiting: Deque<Cue> = Deque(),
  cue: Cue = Cue {},
  seconds_left: F64 = 0.0,
  ticks_held: Int = 0,
  tone: Tone = Tone {},
  second_tone: Tone = Tone {},
  breath: Breath = Breath {},
  bubbles: List<Bubble> = [],
  seed: u32 = 1,
}

pub fn Synth.new(sample_rate: F64) -> Synth { Synth { step: 1.0 / sample_rate } }

pub fn Synth.receive(edit self, batch: Batch) {
  claim Synth.add.calls.size == 1
  claim before Synth.add(_, added) { identical(added, batch.cues) }

  @add(batch.cues)
}

fn Synth.add(edit self, cues: [Cue]) {
  // Cues wait in order and unchanged. Only the latest 48 are kept, which is a fifth of a second.
  spec all = old @waiting.items() + cues
  claim identical(@waiting.items(), all[max(all.size - 48, 0)..])

  for done, cue in cues {
    invariant identical(@waiting.items(), old @waiting.items() + cues[..done])

    @waiting.push_back(cue)
  }

  while @waiting.size > longest_backlog { @waiting.pop_front() }
}

pub fn Synth.fill(edit self, edit samples: [F32]) {
  claim never uses Tone.sing except [Synth.next_sample]

  for edit sample in samples {
    if @seconds_left <= 0.0 { @begin_tick() }
    @seconds_left -= @step

    // However many bubbles coincide, tanh keeps the sum from clipping.
    sample = F32(@next_sample().tanh())
  }
}

fn Synth.begin_tick(edit self) {
  // The oldest cue plays next. If there's none, the last one's voices go on for a tenth of a
  // second.
  spec waited = old @waiting.items()
  claim if not waited.is_empty() {
    identical(@cue, waited[0]) and identical(@waiting.items(), waited[1..]) and @ticks_held == 0
  } else {
    @ticks_held == old @ticks_held + 1
      and identical(
        @cue,
        if @ticks_held > 24 { Cue {} } else { Cue { ..old @cue, starts_gulp: false } },
      )
  }

  @seconds_left += if @waiting.size > easy_backlog { 0.85 * tick_seconds } else { tick_seconds }
  if @waiting.pop_front() is some(cue) {
    @cue = cue
    @ticks_held = 0
  } else {
    @ticks_held += 1
    @cue = if @ticks_held > longest_hold { Cue {} } else { Cue { ..@cue, starts_gulp: false } }
  }

  @bubbles.retain(bubble => not bubble.has_burst())
  @start_bubbles()
}

fn Synth.start_bubbles(edit self) {
  if @cue.voice is :bubbling(strength) {
    @maybe_bubble(14.0 + 70.0 * strength, lowest: 550.0, level: 0.16 + 0.2 * strength)
  }

  if @cue.is_splashing { @maybe_bubble(45.0, lowest: 1300.0, level: 0.07) }

  // Water that runs back gurgles in the open chamber. On its way to the bird, it's muffled.
  rush = (@cue.stream.abs() / 90.0).tanh()
  muffling = if @cue.stream < 0.0 { 1.0 } else { 0.25 }
  if rush > 0.05 {
    @maybe_bubble(36.0 * rush, lowest: 300.0, level: 0.17 * muffling * rush.sqrt())
  }

  if @cue.starts_gulp {
    @bubbles.push(Bubble { pitch: 190.0 + 110.0 * @random(), level: 0.34 * muffling })
  }
}

// Starts bubbles at random, `rate` times a second on average. Large ones are lower and louder.
fn Synth.maybe_bubble(edit self, rate: F64, lowest: F64, level: F64) {
  if @random() >= rate * tick_seconds { return }
  smallness = @random()
  @bubbles.push(Bubble {
    pitch: lowest * (1.0 + 1.6 * smallness),
    level: level / (1.0 + smallness),
  })
}

fn Synth.next_sample(edit self) -> F64 {
  // One note is sung for each voice that's whistling, at its pitch, and none for any other voice.
  spec voices = [old @cue.voice, old @cue.second_voice]
  claim Tone.sing.calls.size == voices.count(voice => voice is :whistling(_, _))
  claim before Tone.sing(_, sung, _, _) {
    any voice in voices { voice is :whistling(pitch, _) and identical(pitch, sung) }
  }

  claim identical(@cue, old @cue)

  noise = 2.0 * @random() - 1.0
  var sum = 0.3 * play_note(edit @tone, @cue.voice, @step)
  sum += 0.2 * play_note(edit @second_tone, @cue.second_voice, @step * second_sharpness)
  sum += @breath.blow(band_of(@cue), noise, @step)
  for edit bubble in @bubbles { sum += bubble.ring(@step) }
  sum
}

// The ear is keenest at high pitches, so those are played more softly.
fn play_note(edit tone: Tone, voice: Voice, step: F64) -> F64 {
  :whistling(pitch, loudness) = voice else return tone.rest(step)
  tone.sing(pitch, loudness * min((800.0 / pitch).sqrt(), 1.0), step)
}

// Air that's on its way out is colored by the cavity. Air that's drawn in is lower and duller.
fn band_of(cue: Cue) -> Band {
  natural = whistle.natural_pitch(cue.cavity)
  match cue.voice {
    :whistling(pitch, loudness) => Band { centre: pitch, spread: 0.12, level: 0.05 * loudness }
    :hissing(strength) => Band { centre: 0.8 * natural, spread: 0.6, level: 0.09 * strength }
    :inhaling(strength) => {
      Band { centre: 450.0 + 500.0 * strength + 0.2 * natural, spread: 0.8, level: 0.15 * strength }
    }
    :silent | :bubbling(_) => Band { centre: natural, spread: 1.0, level: 0.0 }
  }
}

// A number from 0 to 1. This is xorshift, which is cheap enough to call for every sample.
fn Synth.random(edit self) -> F64 {
  @seed ^= @seed <<% 13
  @seed ^= @seed >> 17
  @seed ^= @seed <<% 5
  F64(@seed) / 4_294_967_296.0
}
