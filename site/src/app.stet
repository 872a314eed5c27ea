// A museum exhibit of a whistling jar, which the visitor rocks, reshapes and listens to.
import ./exhibit
import ./frames
import ./gauge { Gauge }
import ./guide { Guide }
import ./hand { Hand }
import ./hiss { HissWatch }
import ./input
import ./jar { Jar }
import ./jug { Jug }
import ./ledger { Ledger }
import ./notebook { Notebook }
import ./potter { Potter }
import ./puff { Puff }
import ./rocker { Rocker }
import ./sonogram { Sonogram }
import ./speaker { Speaker, WebAudio }
import ./stage { Stage }
import ./state { State }
import ./synth { Batch }
import ./visit { Visit }
import ./workshop { Workshop }

with Speaker = WebAudio {}

// No handler or task can play anything but the jar's own frames.
claim never uses Speaker.play except [frames.play_frame]
claim never uses Batch.extend except [speaker.send]
claim never uses speaker.send except [WebAudio.play]

// Only the jug pours, so no pour can stall or take the spill without its claims applying.
claim never uses Jar.adjust_fill except [Jug.tick]
claim never uses Jar.return_spill except [Jug.tick]

// The jar changes hands in just these places, each of which tells the notebook.
claim never uses Jar.start_over except [Visit.toggle_recipe]
claim never uses Notebook.own except [Visit.redesign, Visit.start_search]
claim never uses Notebook.hear except [Visit.listen_to]

// Only a shaping slider or a call's help button takes over a borrowed jar, and never a drag.
claim never uses Visit.redesign except [workshop.SliderRow]
claim never uses Visit.start_search except [guide.ask_for_help]

// A puff is the only air that isn't the jar's own, and only a tick's own cue is listened to.
claim never uses Jar.with_outflow except [Puff.through]
claim never uses Puff.tick except [State.blow]
claim never uses Puff.through except [State.blow, Gauge, Stage]
claim never uses Hand.tick except [Visit.tick]
claim never uses HissWatch.hear except [Visit.listen_to]
claim never uses Visit.listen_to except [Visit.tick]

view Page() {
  <main
    class="dark"
    // Unless the whole page listens, a tap just beside a slider would look like a stop to a scroll.
    on.touchstart={}
    on.pointerup={input.leave_slider()}
    on.keydown={input.press_key(event)}
    on.keyup={input.release_key(event)}
  >
    <header>
      <h1>"The Jar That Whistles"</h1>
      <button class="small" on.click={exhibit.start_again()}>"Start again"</button>
      <p>
        "Potters in the ancient Andes made joined vessels that sing as water moves inside them. "
        "This one is invented, and cut open so that you can see how."
      </p>
    </header>
    <Case/>
    <div class="desk">
      <Rocker/>
      <div class="instruments"><Gauge/><Sonogram/></div>
    </div>
    <div class="panel">
      <div class="calls"><Guide/></div>
      <Workshop/>
      <Ledger/>
    </div>
  </main>
}

view Case() {
  <div class="case">
    <Stage is_cut_open={exhibit.is_cut_open}/>
    if not (speaker.is_audible or speaker.is_unavailable or exhibit.is_muted) {
      <p class="tap-for-sound">"Tap for sound"</p>
    }
    <div class="caption">
      // This copy is for the eye. A screen reader is told by the one under the water's figures.
      if exhibit.jug.says_spout_is_full() {
        <p class="stall" aria-hidden="true">{ledger.stall_words}</p>
      }
      <p class="hint">
        "Drag the jar to rock it"
        <span class="wide-only">", or hold " <kbd>"←"</kbd> " or " <kbd>"→"</kbd></span>
      </p>
      <label>
        <input
          type="checkbox"
          role="switch"
          checked={exhibit.is_cut_open}
          on.change={exhibit.toggle_cutaway()}
        />
        "Cutaway"
      </label>
    </div>
    <Potter/>
  </div>
}
