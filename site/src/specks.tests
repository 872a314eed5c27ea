import ./jar { Design }

test "a spill drips from the end of the jar that's tipped down" {
  side = each(-1.0, 1.0)
  var jar = Jar(Design { fill: 1200, bore: 20, cavity: 6 }), specks = Specks {}
  for _ in 0..2 * ticks_per_second {
    before = jar.water
    jar.tick(35.0 * side)
    specks.tick(jar, before)
  }

  drops = specks.loose.filter(speck => speck.kind == :drop)
  expect not drops.is_empty() and drops.all(drop => drop.at.x * side > 100.0)
}
