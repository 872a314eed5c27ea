// Which slider to move next, on the shortest way from the visitor's jar into one of a call's zones.
import ./jar { Design }
import ./zones { Slider, Span, Zone, setting }

// Any setting in `mark` will do.
pub data Move { slider: Slider, is_up: Bool, mark: Span }

// This is none once the jar is in a zone. It keeps to the slider that was `asked` for last unless
// another way is shorter, so that the advice doesn't change under a hand that's following it.
pub fn next_move(zones: [Zone], design: Design, asked: Slider? = none) -> Move? {
  goal = try zones.min_by(zone => {
    (moves_to(zone, design), first_to_move(zone, design, asked) != asked, distance_to(zone, design))
  })

  slider = try first_to_move(goal, design, asked)

  // The mark runs on through any other zones that this slider brings just as near. Joining one can
  // bring another into touch, so they're gone over as many times as there are zones.
  var mark = goal.span(slider)
  for _ in zones {
    for zone in zones {
      span = zone.span(slider)
      is_as_near = moves_to(zone, design) == moves_to(goal, design)
      is_touching = span.low <= mark.high + 1 and mark.low <= span.high + 1
      if is_as_near and is_touching and not suits(zone, slider, design) {
        mark = Span { low: min(mark.low, span.low), high: max(mark.high, span.high) }
      }
    }
  }

  Move { slider, is_up: setting(slider, design) < mark.low, mark }
}

fn first_to_move(zone: Zone, design: Design, asked: Slider?) -> Slider? {
  if asked is some(slider) and not suits(zone, slider, design) { return slider }
  Slider.all.first_where(slider => not suits(zone, slider, design))
}

pub fn moves_to(zone: Zone, design: Design) -> Int {
  Slider.all.count(slider => not suits(zone, slider, design))
}

fn suits(zone: Zone, slider: Slider, design: Design) -> Bool {
  zone.span(slider).has(setting(slider, design))
}

// How far the sliders would have to go in all, in thousandths of their length.
fn distance_to(zone: Zone, design: Design) -> Int {
  Slider.all.sum(slider => {
    (span, now) = (zone.span(slider), setting(slider, design))
    (now.clamp(span.low, span.high) - now).abs() * 1000 / slider.travel
  })
}
