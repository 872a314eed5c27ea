// Where each part of the exhibit goes. layout.css fits them to the screen.
import ./exhibit
import ./gauge { Gauge }
import ./guide { Guide }
import ./input
import ./ledger { Ledger }
import ./potter { Potter }
import ./range
import ./rocker { Rocker }
import ./sonogram { Sonogram }
import ./speaker
import ./stage { Stage }
import ./workshop { Workshop }

// This is drawn twice, and layout.css shows one copy: under the jar on an upright phone, and
// otherwise under the water's figures. A screen reader is always told by the one under the figures.
const stall_words = "The spout is full. Tip the jar toward the bird to make room."

pub view Layout() {
  <main
    class="dark"
    on.touchstart={range.keep_touch_cancelable()}
    on.pointerup={input.leave_slider()}
    on.keydown={input.press_key(event)}
    on.keyup={input.release_key(event)}
  >
    <header>
      <h1>"The Jar That Whistles"</h1>
      <button class="small" on.click={exhibit.start_again()}>"Start again"</button>
      <p>
        "Potters in the ancient Andes made joined vessels that sing as water moves inside them. "
        "This one is invented, and cut open so that you can see how."
      </p>
    </header>
    <Case/>
    <div class="desk">
      <Rocker/>
      <div class="instruments"><Gauge/><Sonogram/></div>
    </div>
    <div class="panel">
      <div class="calls"><Guide/></div>
      <Workshop/>
      <Ledger>
        <p class="stall" aria-live="polite">
          if exhibit.jug.says_spout_is_full() { {stall_words} }
        </p>
      </Ledger>
    </div>
  </main>
}

view Case() {
  <div class="case">
    <Stage is_cut_open={exhibit.is_cut_open}/>
    if not (speaker.is_audible or speaker.is_unavailable or exhibit.is_muted) {
      <p class="tap-for-sound">"Tap for sound"</p>
    }
    <div class="caption">
      if exhibit.jug.says_spout_is_full() {
        <p class="stall" aria-hidden="true">{stall_words}</p>
      }
      <p class="hint">
        "Drag the jar to rock it"
        <span class="wide-only">", or hold " <kbd>"←"</kbd> " or " <kbd>"→"</kbd></span>
      </p>
      <label>
        <input
          type="checkbox"
          role="switch"
          checked={exhibit.is_cut_open}
          on.change={exhibit.toggle_cutaway()}
        />
        "Cutaway"
      </label>
    </div>
    <Potter/>
  </div>
}
