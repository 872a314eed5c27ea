test "a drag turns the jar by the angle that it sweeps" {
  var hand = Hand.away
  hand.grab(1, Point.toward(60.0, 100.0), 5.0)
  hand.drag(1, Point.toward(80.0, 140.0))
  expect hand.aim().is_near(25.0, 0.001)
}

test "a drag past the stop comes back at once" {
  var hand = Hand.away
  hand.grab(1, Point.toward(0.0, 100.0), 0.0)
  hand.drag(1, Point.toward(80.0, 100.0))
  expect hand.aim() == 35.0
  hand.drag(1, Point.toward(70.0, 100.0))
  expect hand.aim().is_near(25.0, 0.001)
}

test "a drag across the pivot doesn't fling the jar" {
  var hand = Hand.away
  hand.grab(1, Point {}, 0.0)
  hand.drag(1, Point { x: 3.0 })
  hand.drag(1, Point { y: 3.0 })
  expect hand.aim().abs() < 1.0
}

test "a second finger neither moves the jar nor drops it" {
  var hand = Hand.away
  hand.grab(1, Point { x: 100.0 }, 10.0)
  hand.grab(2, Point { x: -100.0 }, 0.0)
  hand.drag(2, Point { x: -100.0, y: 50.0 })
  hand.drop(2)
  expect hand.aim() == 10.0
  hand.drop(1)
  expect hand is :away
}

test "rocking waits for the air to slow, but not for ever" {
  for (outflow, ticks) in [(0, 290), (50_000, 1922)] {
    var hand = Hand.rocking(Rock { toward: :bird })
    for _ in 0..ticks - 4 { hand.tick(outflow) }
    expect hand.aim() == 32.0
    for _ in 0..4 { hand.tick(outflow) }
    expect hand.aim() == -32.0
  }
}
