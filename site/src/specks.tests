import ./design { Design }

test "a spill drips from the end of the jar that's tipped down" {
  side = each(-1.0, 1.0)
  var jar = Jar(Design { fill: 1200, bore: 20, cavity: 6 }), specks = Specks {}
  for _ in 0..2 * ticks_per_second {
    before = jar.water
    jar.tick(35.0 * side)
    specks.tick(jar, before)
  }

  drops = specks.loose.filter(speck => speck.kind == :drop)
  expect not drops.is_empty() and drops.all(drop => drop.at.x * side > 100.0)
}

// Holds a jar at one angle and then another, and returns where each spill would be drawn to drip.
// The drops' own clock is set so that none is skipped.
fn drips(design: Design, first_aim: F64, second_aim: F64) -> List<(Jar, Speck)> {
  var jar = Jar(design), found = List<(Jar, Speck)>()
  for tick in 0..6 * ticks_per_second {
    before = jar.water
    jar.tick(if tick < 4 * ticks_per_second { first_aim } else { second_aim })
    var specks = Specks { ticks: 3 * 17 - 1 }
    specks.tick(jar, before)
    for speck in specks.loose {
      if speck.kind == :drop { found.push((jar, speck)) }
    }
  }

  found
}

test "the beak's last drip, as the whistle clears, doesn't fall from the spout" {
  found = drips(Design { fill: 1100, bore: 19, cavity: 3 }, 35.0, 0.0)
  expect found.any(((jar, _)) => not jar.is_flooded())
  expect found.count(((_, drop)) => drop.at.x < 0.0) == 0
}

test "a drop only falls from an opening that the water has reached" {
  design = Design { fill: each(1000, 1100, 1200), bore: each(8, 18, 24), cavity: 3 }
  for (jar, drop) in drips(design, each(-35.0, 20.0, 35.0), each(-35.0, 0.0, 35.0)) {
    (chamber, held) = if drop.at.x < 0.0 {
      (shape.spout, jar.water.spout)
    } else {
      (shape.bird, jar.water.bird)
    }

    // The tube may have drawn a millilitre or two away since it ran over.
    expect F64(held) > chamber.brim(jar.sway.slant()) - 2000.0
  }
}
