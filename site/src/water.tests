// Ten millilitres, of which 3.4 are at the spout, 1.4 in the tube, 2.8 in the bird and 2.4 spilled.
fn scattered() -> Water {
  var water = Water()
  water.pour(10)
  _ = water.move(:spout, :tube, 1400)
  _ = water.move(:spout, :bird, 2800)
  _ = water.move(:spout, :spill, 2400)
  water
}

test "a move takes no more than is there, and never runs backward" {
  var water = scattered()
  expect water.move(:tube, :bird, 5000) == 1400
  expect water.move(:spout, :bird, -7) == 0
  expect water == Water { poured: 10, spout: 3400, tube: 0, bird: 4200, spill: 2400 }
}

test "water is taken back from the spill, the spout, the bird and then the tube" {
  var water = scattered()
  water.take_back(3)
  expect water == Water { poured: 7, spout: 2800, tube: 1400, bird: 2800, spill: 0 }
  water.take_back(5)
  expect water == Water { poured: 2, spout: 0, tube: 1400, bird: 600, spill: 0 }
  water.take_back(2)
  expect water == Water()
}

test "the tally adds up where rounding each place would lose a millilitre" {
  expect scattered().tally() == Tally { spout: 3, tube: 2, bird: 3, spill: 2 }
}
