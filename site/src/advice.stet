// Which slider to move next, on the shortest way from the visitor's jar into one of a call's zones.
import ./design { Design, Slider }
import ./zones { Span, Zone }

// Any setting in `mark` will do.
pub data Move { slider: Slider, is_up: Bool, mark: Span }

// This is none once the jar is in a zone. It keeps to the slider that was `asked` for last unless
// another way is shorter, so that the advice doesn't change under a hand that's following it.
pub fn next_move(zones: [Zone], design: Design, asked: Slider? = none) -> Move? {
  claim (result is none) == (zones.is_empty() or zones.any(zone => moves_to(zone, design) == 0))
  claim if result is some(move) {
    now = design.setting(move.slider)
    if move.is_up { now < move.mark.low } else { now > move.mark.high }
  }

  claim if result is some(move) and move.slider == :water { move.mark.high - move.mark.low >= 100 }

  // Every setting that's marked is a step on one of the shortest ways into a zone.
  claim if result is some(move) {
    every to in move.mark.low..=move.mark.high { is_on_the_way(zones, design, move.slider, to) }
  }

  goal = try zones.min_by(zone => {
    (moves_to(zone, design), first_to_move(zone, design, asked) != asked, distance_to(zone, design))
  })

  slider = try first_to_move(goal, design, asked)

  // The mark runs on through any other zones that this slider brings just as near. Joining one can
  // bring another into touch, so they're gone over as many times as there are zones.
  var mark = goal.span(slider)
  for _ in zones {
    for zone in zones {
      span = zone.span(slider)
      is_as_near = moves_to(zone, design) == moves_to(goal, design)
      is_touching = span.low <= mark.high + 1 and mark.low <= span.high + 1
      if is_as_near and is_touching and not suits(zone, slider, design) {
        mark = Span { low: min(mark.low, span.low), high: max(mark.high, span.high) }
      }
    }
  }

  Move { slider, is_up: design.setting(slider) < mark.low, mark }
}

fn first_to_move(zone: Zone, design: Design, asked: Slider?) -> Slider? {
  if asked is some(slider) and not suits(zone, slider, design) { return slider }
  Slider.all.first_where(slider => not suits(zone, slider, design))
}

pub fn moves_to(zone: Zone, design: Design) -> Int {
  Slider.all.count(slider => not suits(zone, slider, design))
}

fn suits(zone: Zone, slider: Slider, design: Design) -> Bool {
  zone.span(slider).has(design.setting(slider))
}

// How far the sliders would have to go in all, in thousandths of their length.
fn distance_to(zone: Zone, design: Design) -> Int {
  Slider.all.sum(slider => {
    (span, now) = (zone.span(slider), design.setting(slider))
    (now.clamp(span.low, span.high) - now).abs() * 1000 / slider.travel()
  })
}

spec fn is_on_the_way(zones: [Zone], design: Design, slider: Slider, to: Int) -> Bool {
  any zone in zones {
    zone.span(slider).has(to)
      and not suits(zone, slider, design)
      and every other in zones { moves_to(zone, design) <= moves_to(other, design) }
  }
}

// Whether a visitor at the jar `before` is told to move this slider, and does, to reach `after`.
spec fn obeys(zones: [Zone], before: Design, slider: Slider, after: Design) -> Bool {
  is_on_the_way(zones, before, slider, after.setting(slider)) and every other: Slider {
    other == slider or after.setting(other) == before.setting(other)
  }
}

// However a visitor goes from mark to mark, the slider that they began with is never asked for
// again. That holds from any jar along the way, so no slider is asked for twice.
pub proof fn asks_for_each_slider_once(zones: [Zone], jars: [Design], sliders: [Slider]) {
  require sliders.size >= 2 and jars.size == sliders.size + 1
  require every i, slider in sliders { obeys(zones, jars[i], slider, jars[i + 1]) }
  claim sliders[sliders.size - 1] != sliders[0]

  // Each move brings the nearest zone one move nearer. A zone that needed the first slider again
  // would have been nearer than the nearest to begin with.
  last = sliders.size - 1
  proof each_move_counts(zones, jars, sliders, last)
}

proof fn each_move_counts(zones: [Zone], jars: [Design], sliders: [Slider], moves: Int) {
  require 1 <= moves <= sliders.size and jars.size == sliders.size + 1
  require every i, slider in sliders { obeys(zones, jars[i], slider, jars[i + 1]) }
  claim any near in zones {
    every zone in zones {
      moves_to(near, jars[moves]) + moves <= moves_to(zone, jars[0])
    }
  }

  claim every zone in zones {
    others_to_move(zone, jars[0], sliders[0])
      < others_to_move(zone, jars[moves], sliders[0]) + moves
  }

  if moves > 1 { each_move_counts(zones, jars, sliders, moves - 1) }
  prove obeys(zones, jars[moves - 1], sliders[moves - 1], jars[moves])
}

spec fn others_to_move(zone: Zone, design: Design, slider: Slider) -> Int {
  moves_to(zone, design) - (if suits(zone, slider, design) { 0 } else { 1 })
}
