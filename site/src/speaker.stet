// The way that sound leaves the page. It's a port so that a test can listen in.
import browser
import sound
import ./synth { Batch, Cue, Synth }

pub port Speaker {
  // Called at every gesture. A browser may refuse sound at the start of a touch and allow it at the
  // end, or suspend it again for a phone call.
  wake()
  play(cues: [Cue])
}

pub data WebAudio {}

pub WebAudio is Speaker {
  fn wake(self) { resume() }

  fn play(self, cues: [Cue]) {
    claim send.calls.size == 1
    claim before send(sent) { identical(sent, cues) }

    send(cues)
  }
}

// A refusal lasts only until the sound runs again, but a synthesizer that didn't load never plays.
var is_refused = false
var has_no_synth = false
pub live is_unavailable = @is_refused or @has_no_synth

// A browser allows sound only after a click or a key press, so there's no context until then.
var audio: AudioContext? = none
var is_ready = false
var is_running = false
var unsent = Batch()

// The synthesizer may load before the browser lets it run, or after.
pub live is_audible = @is_ready and @is_running

// Whether sound has been asked for, and has yet to come or be refused.
pub live is_starting = @audio is not none and not @is_audible and not @is_unavailable

action resume() {
  overlap if running

  if not window.supports("AudioContext") {
    @is_refused = true
    return
  }

  if @audio is none {
    @audio = AudioContext() catch _ {
      @is_refused = true
      return
    }
  }

  context = @audio else return
  await context.resume() catch _ {
    @is_refused = true
    return
  }

  @is_refused = false
}

fn send(cues: [Cue]) {
  claim if old @is_ready { identical(@unsent.items(), old @unsent.items() + cues) }

  if @is_ready { @unsent.extend(cues) }
}

fn note_state(context: AudioContext) {
  @is_running = context.state == :running
  if @is_running { @is_refused = false }
}

task feed_synth {
  run while @audio is not none

  context = @audio else return
  note_state(context)
  context.on_statechange(_ => note_state(context))
  rate = F64(context.sample_rate)
  var (node, synth) = await sound.keep(context, () => Synth(rate), Synth.fill) else {
    @has_no_synth = true
    return
  }

  node.connect(context.destination)
  @is_ready = true
  loop {
    await until not @unsent.is_empty()
    batch = replace(edit @unsent, Batch())
    await synth.run((edit it) => it.receive(batch))
  }
}
