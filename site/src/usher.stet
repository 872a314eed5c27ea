// Scrolls a phone's page to the control that a search's step names, but never from under a hand.
import ./exhibit
import ./input
import ./search { Step }

// These are the screens on which layout.css keeps the jar and the step in view.
const upright_phone = "(max-width: 56rem) and (min-height: 40rem) and (orientation: portrait)"

live step = exhibit.search?.step

// A search starts with as many of its controls in view as fit, so that later steps seldom scroll.
pub fn show_first_step() {
  Window.scroll_into_view("rocker")
  show_step()
}

task show_each_step {
  restart on @step

  await until not input.is_holding
  show_step()
}

fn show_step() {
  if @step is some(step) and Window.matches_media(upright_phone) {
    Window.scroll_into_view(control_for(step))
  }
}

fn control_for(step: Step) -> Text {
  match step {
    :move(move) => "slider-{move.slider.name}"
    :pour => "pour-back"
    :rock => "rocker"
  }
}
