import /test/rig { Rig }
import ./air { ticks_per_second }
import ./jar { Jar }

// The calls that a recipe makes in ten seconds, if the jar was at this tilt when it was chosen.
fn calls_from(call: Call, tilt: F64) -> List<Call> {
  var jar = Jar(Design { fill: 450, bore: 19, cavity: 3 })
  for _ in 0..ticks_per_second { jar.tick(tilt) }
  jar.start_over(design_for(call))

  var rig = Rig { jar, hand: :rocking(first_rock(call)) }, calls = List<Call>()
  for _ in 0..10 * ticks_per_second { calls.append(rig.tick()) }
  calls
}

test "each recipe makes its own call before any other" {
  call = each(Call.all)
  expect calls_from(call, each(-35.0, 0.0, 35.0)).first() == call
}
