import random
import /test/rig { Rig }
import ./air { ticks_per_second }
import ./hand { Rock }
import ./jar { Jar, SecondCavity }
import ./recipes

// Whether "Rock it for me" makes the call in time, once the jar has been held at this tilt.
fn makes(call: Call, design: Design, tilt: F64) -> Bool {
  var rig = Rig { jar: Jar(design), hand: :rocking(Rock { toward: :bird }) }
  for _ in 0..3 * ticks_per_second { rig.jar.tick(tilt) }
  for _ in 0..30 * ticks_per_second {
    if rig.tick().has(call) { return true }
  }

  false
}

test "every corner of every zone makes its call, even with its spare water gone" {
  set_time_limit(120s)
  call = each(Call.all)
  zone = each(zones_for(call))
  for fill in [zone.water.low - spare_water(call), zone.water.high] {
    for bore in [zone.tube.low, zone.tube.high] {
      for cavity in [zone.cavity.low, zone.cavity.high] {
        for second in [zone.second.low, zone.second.high] {
          design = Design { fill, bore, cavity, second_cavity: SecondCavity.of(second) }
          expect (design, makes(call, design, -35.0)) == (design, true)
        }
      }
    }
  }
}

test "a tube that's too narrow to gulp makes no run of chirps" {
  set_time_limit(120s)
  bore = each(6..=10)
  var rng = random.new(bore)
  for _ in 0..40 {
    design = Design { fill: 10 * rng.below(121), bore, cavity: 1 + rng.below(14) }
    expect (design, makes(:chirps, design, 0.0)) == (design, false)
  }
}

test "the jar that each call lends is in one of its zones" {
  call = each(Call.all)
  design = recipes.design_for(call)
  expect zones_for(call).any(zone => {
    Slider.all.all(slider => zone.span(slider).has(setting(slider, design)))
  })
}

test "only the bubbles need more water than a steady tilt leaves in the jar" {
  var jar = Jar(Design { fill: 700, bore: each(6, 24), cavity: 1 })
  for _ in 0..90 * ticks_per_second { jar.tick(35.0) }
  left = 700 - jar.water.tally().spill
  for call in Call.all {
    expect zones_for(call).all(zone => (zone.water.low > left) == (call == :bubbles))
  }
}
