import /test/rig { Rig }
import ./air { ticks_per_second }
import ./listener { Call }
import ./recipes

test "every call that's left playing is made in each of ten minutes, and keeps its water" {
  set_time_limit(120s)
  call = each(Call.all)
  var rig = Rig {
    jar: Jar(recipes.design_for(call)),
    hand: :rocking(recipes.first_rock(call)),
    is_call_playing: true,
  }

  for _ in 0..10 {
    var has_called = false, has_emptied_basin = false
    for _ in 0..60 * ticks_per_second {
      if rig.tick().has(call) { has_called = true }
      if rig.jar.water.spill == 0 { has_emptied_basin = true }
    }

    expect has_called and has_emptied_basin and rig.jar.water.poured == rig.jar.design.fill
  }
}
