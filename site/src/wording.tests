import ./zones { Span }

fn words(call: Call, slider: Slider, is_up: Bool, low: Int, high: Int) -> Text {
  words_for(call, :move(Move { slider, is_up, mark: Span { low, high } }))
}

test "a step gives a direction, a reason and a setting" {
  expect words(:sigh, :cavity, true, 6, 14)
    == "Make the cavity larger. A big whistle sings on slower air. Set Whistle cavity between 6 and 14 ml."
  expect words(:sigh, :tube, false, 11, 11).ends_with("Set Tube to 11 mm.")
  expect words(:chirps, :second, false, 0, 3).ends_with("Set Second whistle to 3 ml or less.")
}

test "no step is longer than the one to rock, which the layout's tests fit into the potter's box" {
  (call, slider, is_up) = (each(Call.all), each(Slider.all), each(true, false))
  (low, high) = if slider == :water {
    (1100, 1200)
  } else if slider == :second {
    (0, 6)
  } else {
    (10, 14)
  }

  longest = words_for(call, :rock).char_count()
  expect words(call, slider, is_up, low, high).char_count() <= longest
}
