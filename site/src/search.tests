import random
import /test/visitor
import ./air { ticks_per_second }

test "whoever follows the advice finds the call, whatever the jar has been through" {
  set_time_limit(120s)
  call = each(Call.all)
  var rng = random.new(Int(call))
  for seed in 0..150 {
    design = visitor.any_design(edit rng)
    expect (design, seed, visitor.follow_advice(call, design, seed)) == (design, seed, :found)
  }
}

// Only the bubbles are promised by hand, but no call's steps may undo each other.
test "rocking by hand as the words say never leads round in a circle, and finds the bubbles" {
  set_time_limit(120s)
  (call, bore) = (each(Call.all), each(6..=24))
  var rng = random.new(100 * Int(call) + bore)
  for seed in 0..(if call == :bubbles { 8 } else { 2 }) {
    design = Design { ..visitor.any_design(edit rng), bore }
    outcome = visitor.follow_advice(call, design, seed, way: :by_hand)
    if call != :bubbles and outcome == :out_of_time { continue }
    expect (design, seed, outcome) == (design, seed, :found)
  }
}

test "a leaking jar's step changes just once, when its spare water has gone" {
  var jar = Jar(Design { fill: 800, bore: 19, cavity: 3 })
  var search = Search(:bubbles, jar, false)
  for _ in 0..30 * ticks_per_second {
    jar.tick(35.0)
    search.follow(jar, false)
    expect search.step == (if jar.water.tally().spill <= 100 { Step.rock } else { Step.pour })
  }

  expect search.step == :pour
  search.follow(jar, true)
  expect search.step == :rock
}

test "spill that the Water slider is about to take away isn't asked for" {
  var jar = Jar(Design { fill: 1200, bore: 19, cavity: 3 })
  for _ in 0..60 * ticks_per_second { jar.tick(35.0) }
  jar.redesign(Design { fill: 450, bore: 19, cavity: 3 })
  expect jar.water.tally().spill > 400 and Search(:chirps, jar, false).step == :rock
}
