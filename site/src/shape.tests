test "a ball holds 697 ml, and a 20 mm tube holds 22" {
  expect ball_volume.is_near(696_910.0, 1.0)
  expect tube_capacity(20).is_near(21_991.0, 1.0)
}

test "half a ball of water stands at its centre, at any tilt" {
  expect bird.pool(348_455, each(-35.0, 0.0, 35.0)).level.is_near(0.0, 0.01)
}

test "a level that's found for a volume holds that volume" {
  chamber = each(spout, bird)
  volume = each(0, 1000, 200_000, 690_000, 699_000)
  slant = each(-45.0, 0.0, 45.0)
  expect chamber.volume_below(chamber.pool(volume, slant).level, slant).is_near(F64(volume), 5.0)
}

test "tilting toward the bird dips its whistle, so less water reaches it" {
  expect bird.brim(0.0).is_near(bird.capacity(), 1.0)

  // The whistle is then 80 mm × cos 67° = 31.3 mm above the centre.
  expect bird.brim(35.0).is_near(616_350.0, 100.0)
}

test "the tube's mouth is dry, half covered and then drowned as the water rises" {
  expect spout.pool(0, each(-35.0, 0.0, 35.0)).cover(24) == 0.0
  expect Pool { chamber: spout, level: -32.0, slant: 0.0 }.cover(12).is_near(0.5, 0.001)
  expect spout.pool(350_000, 0.0).cover(24) == 1.0
}

test "tilting lifts the lower chamber's mouth out of its water" {
  expect bird.pool(250_000, 0.0).cover(20) == 1.0
  expect bird.pool(250_000, 35.0).cover(20) < 0.5
}

test "no tilt or slosh dips the spout's lip below the rest of its chamber" {
  slant = each(-1.0, 0.0, 1.0) * (greatest_tilt + 10.0)
  expect spout.brim(slant).is_near(spout.capacity(), 0.001)
}
