import /test/rig { makes_call }
import ./air { ticks_per_second }
import ./design { Design, SecondCavity }
import ./jar { Jar }
import ./recipes

test "every corner of every zone makes its call, even with its spare water gone" {
  set_time_limit(120s)
  call = each(Call.all)
  zone = each(zones_for(call))
  for fill in [zone.water.low - spare_water(call), zone.water.high] {
    for bore in [zone.tube.low, zone.tube.high] {
      for cavity in [zone.cavity.low, zone.cavity.high] {
        for second in [zone.second.low, zone.second.high] {
          design = Design { fill, bore, cavity, second_cavity: SecondCavity.of(second) }
          expect (design, makes_call(call, design, -35.0)) == (design, true)
        }
      }
    }
  }
}

test "the jar that each call lends is in one of its zones" {
  call = each(Call.all)
  design = recipes.design_for(call)
  expect zones_for(call).any(zone => {
    Slider.all.all(slider => zone.span(slider).has(design.setting(slider)))
  })
}

test "only the bubbles need more water than a steady tilt leaves in the jar" {
  var jar = Jar(Design { fill: 700, bore: each(6, 24), cavity: 1 })
  for _ in 0..90 * ticks_per_second { jar.tick(35.0) }
  left = 700 - jar.water.tally().spill
  for call in Call.all {
    expect zones_for(call).all(zone => (zone.water.low > left) == (call == :bubbles))
  }
}
