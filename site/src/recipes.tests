import ./air { ticks_per_second }
import ./hand { Hand }
import ./jar { Jar }
import ./listener { Listener }
import ./synth

// The calls that a recipe makes in ten seconds, if the jar was at this tilt when it was chosen.
fn calls_from(call: Call, tilt: F64) -> List<Call> {
  var jar = Jar(Design { fill: 450, bore: 19, cavity: 3 })
  for _ in 0..ticks_per_second { jar.tick(tilt) }
  jar.start_over(design_for(call))

  var hand = Hand.rocking(first_rock(call)), listener = Listener(), calls = List<Call>()
  for _ in 0..10 * ticks_per_second {
    hand.tick(jar.outflow)
    jar.tick(hand.aim())
    calls.append(listener.hear(synth.cue_for(jar, jar.water)))
  }

  calls
}

test "each recipe makes its own call before any other" {
  call = each(Call.all)
  expect calls_from(call, each(-35.0, 0.0, 35.0)).first() == call
}
