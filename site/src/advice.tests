import /test/visitor { moved_to }
import ./design { SecondCavity }
import ./listener { Call }
import ./zones { zones_for }

const opening = Design { fill: 450, bore: 19, cavity: 3 }

fn move(slider: Slider, is_up: Bool, low: Int, high: Int) -> Move? {
  Move { slider, is_up, mark: Span { low, high } }
}

test "the opening jar is changed as little as it can be" {
  expect next_move(zones_for(:chirps), opening) is none
  expect next_move(zones_for(:breath), opening) is none
  expect next_move(zones_for(:warble), opening) == move(:tube, false, 12, 14)
  expect next_move(zones_for(:duet), opening) == move(:second, true, 1, 6)
  expect next_move(zones_for(:bubbles), opening) == move(:water, true, 750, 1200)
  expect next_move(zones_for(:sigh), opening) == move(:tube, false, 11, 11)
}

test "an overshoot is sent back the other way, to the same mark" {
  expect next_move(zones_for(:warble), moved_to(opening, :tube, 11)) == move(:tube, true, 12, 14)
}

// Drags each slider that's named a notch at a time, and stops somewhere in its mark.
fn expect_steady_way_in(zones: [Zone], start: Design, is_far_end: Bool) {
  var design = start, asked = List<Slider>()
  while next_move(zones, design, asked: asked.last()) is some(step) {
    expect not asked.has(step.slider)
    asked.push(step.slider)
    notch = (if step.slider == :water { 10 } else { 1 }) * (if step.is_up { 1 } else { -1 })
    while not step.mark.has(design.setting(step.slider)) {
      expect (design, next_move(zones, design, asked: step.slider)) == (design, some(step))
      design = moved_to(design, step.slider, design.setting(step.slider) + notch)
    }

    if is_far_end {
      design =
        moved_to(design, step.slider, if step.is_up { step.mark.high } else { step.mark.low })
    }
  }

  expect zones.any(zone => moves_to(zone, design) == 0)
}

test "a step holds still until its slider reaches the mark, and no slider is asked for twice" {
  set_time_limit(120s)
  zones = zones_for(each(Call.all))
  fill = each(0, 140, 220, 330, 450, 580, 720, 870, 980, 1130, 1200)
  for bore in 6..=24 {
    for cavity in 1..=14 {
      for second in 0..=6 {
        design = Design { fill, bore, cavity, second_cavity: SecondCavity.of(second) }
        expect_steady_way_in(zones, design, (bore + cavity + second) % 2 == 0)
      }
    }
  }
}
