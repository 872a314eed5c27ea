import ./air { ticks_per_second }
import ./hand { Hand }
import ./listener { Call, Listener }
import ./recipes
import ./synth

test "every call that's left playing is made in each of ten minutes, and keeps its water" {
  set_time_limit(120s)
  call = each(Call.all)
  var jar = Jar(recipes.design_for(call)), jug = Jug(), listener = Listener()
  var hand = Hand.rocking(recipes.first_rock(call))
  for _ in 0..10 {
    var has_called = false, has_emptied_basin = false
    for _ in 0..60 * ticks_per_second {
      jug.tick(edit jar, true)
      hand.tick(jar.outflow)
      jar.tick(hand.aim())
      if listener.hear(synth.cue_for(jar, jar.water)).has(call) { has_called = true }
      if jar.water.spill == 0 { has_emptied_basin = true }
    }

    expect has_called and has_emptied_basin and jar.water.poured == jar.design.fill
  }
}
