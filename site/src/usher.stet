// Scrolls a phone's page to the control that a search's step names, but never from under a hand.
import browser
import page
import ./exhibit
import ./search { Step }

// These are the screens on which app.css keeps the jar and the step in view.
const upright_phone = "(max-width: 56rem) and (min-height: 40rem) and (orientation: portrait)"

// A tap's click comes just after its finger lifts, and goes to whatever is there by then.
const click_delay = 150ms

var pointers: List<Int> = []
var is_key_on_slider = false
live is_holding = not @pointers.is_empty() or @is_key_on_slider

// This outlasts `is_holding` by the click's delay.
var must_keep_still = false

live step = exhibit.search?.step

// A search starts with as many of its controls in view as fit, so that later steps seldom scroll.
pub fn show_first_step() {
  Window.scroll_into_view("rocker")
  show_step()
}

task show_each_step {
  restart on @step

  await until not @must_keep_still
  show_step()
}

fn show_step() {
  if @step is some(step) and Window.matches_media(upright_phone) {
    Window.scroll_into_view(control_for(step))
  }
}

fn control_for(step: Step) -> Text {
  match step {
    :move(move) => "slider-{move.slider.name}"
    :pour => "pour-back"
    :rock => "rocker"
  }
}

task watch_hands {
  window.on_pointerdown(event => {
    // No scroll to a control moves a jar that has already reached the top of the screen.
    if is_from(event, ".stage") and page.rect(".case") is some(case) and case.y <= 0.0 { return }
    @pointers.push(event.pointer_id)
    @must_keep_still = true
  })

  window.on_keydown(event => {
    if is_from(event, "[type=range]") {
      @is_key_on_slider = true
      @must_keep_still = true
    }
  })

  window.on_pointerup(event => @pointers.retain(id => id != event.pointer_id))
  window.on_pointercancel(event => @pointers.retain(id => id != event.pointer_id))
  window.on_keyup(_ => @is_key_on_slider = false)

  // A hold that ends in another window is never reported.
  loop {
    await Window.wait_for(["blur"])
    @pointers.clear()
    @is_key_on_slider = false
  }
}

fn is_from(event: Event, selector: Str) -> Bool {
  event.target?.as<Element>()?.closest(selector) is not none
}

task let_go {
  run while @must_keep_still and not @is_holding

  await sleep(click_delay)
  @must_keep_still = false
}
