// The potter's words for each step of a search.
import ./advice { Move }
import ./design { Slider }
import ./listener { Call }
import ./search { Step }

pub fn words_for(call: Call, step: Step) -> Text {
  match step {
    :move(move) => "{order(move)} {reason(call, move.slider, move.is_up)} {target(move)}"
    :pour => "Stand the jar level, and press “Pour the spill back”. Too much water has run out."
    :rock => "Rock it! {way_to_rock(call)} Or press “Rock it for me”."
  }
}

fn order(move: Move) -> Str {
  match (move.slider, move.is_up) {
    (:water, true) => "Add more water."
    (:water, false) => "Take some water out."
    (:tube, true) => "Make the tube wider."
    (:tube, false) => "Make the tube narrower."
    (:cavity, true) => "Make the cavity larger."
    (:cavity, false) => "Make the cavity smaller."
    (:second, true) => "Open up the second whistle."
    (:second, false) => "Make the second whistle smaller."
  }
}

table reason(call: Call, slider: Slider, is_up: Bool) -> Str {
  :bubbles | :water             | true  => "It has to rise over the whistle."
  :breath  | :water             | true  => "More water sucks in more air."
  _        | :water             | true  => "More water pushes out more air."
  _        | :water             | false => "The bird needs room for its air."
  :warble  | :tube              | true  => "Then air can gulp back and shake the note."
  :chirps  | :tube              | true  => "Big gulps of air chop up the note."
  :bubbles | :tube              | true  => "Then the water can rush up to the whistle."
  _        | :tube              | true  => "Faster water moves the air faster."
  :warble  | :tube              | false => "Small gulps shake a note but don't stop it."
  :sigh    | :tube              | false => "Slow water makes one long, smooth note."
  _        | :tube              | false => "Slow water keeps the air going longer."
  :duet    | :second            | true  => "A duet takes two, and both must sing."
  :warble  | :cavity or :second | true  => "A big whistle sings on through the gulps."
  _        | :cavity or :second | true  => "A big whistle sings on slower air."
  :chirps  | :cavity or :second | false => "A tiny whistle stops at every gulp."
  _        | :cavity or :second | false => "A small whistle is easier to shake."
}

fn target(move: Move) -> Text {
  (low, high) = (move.mark.low.with_commas(), move.mark.high.with_commas())
  unit = move.slider.unit
  setting = if move.slider == :second and move.mark.low == 0 {
    "to {high} {unit} or less"
  } else if low == high {
    "to {low} {unit}"
  } else {
    "between {low} and {high} {unit}"
  }

  "Set {move.slider.label} {setting}."
}

// The water has to start at the far end, or there's too little of it left to run. But a jar that's
// full enough to bubble would spill from its spout, so it only stands level, to end any last flood.
fn way_to_rock(call: Call) -> Text {
  (first, second) = match call {
    :bubbles => ("Let it stand level", "bird")
    :breath => ("Tip it to the bird", "spout")
    else => ("Tip it to the spout", "bird")
  }

  "{first} until the water stops, then hold it toward the {second}."
}
