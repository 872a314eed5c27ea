// A search for one call, and the step that it's showing. It only ever reads the jar.
import ./advice { Move }
import ./jar { Design, Jar }
import ./listener { Call }
import ./zones

pub type Step = move(Move) | pour | rock

// `design` is the one that the step was worked out for.
pub type Search { pub readonly call: Call, pub readonly step: Step, design: Design }

pub fn Search.new(call: Call, jar: Jar, is_spill_returning: Bool) -> Search {
  var search = Search { call, step: :pour, design: jar.design }
  search.plan()
  search.watch_water(jar, is_spill_returning)
  search
}

pub fn Search.follow(edit self, jar: Jar, is_spill_returning: Bool) {
  if jar.design != @design {
    @design = jar.design
    @plan()
  }

  @watch_water(jar, is_spill_returning)
}

pub fn Search.move(self) -> Move? {
  if @step is :move(move) { move } else { none }
}

// Once the sliders are right, it's for `watch_water` to say whether there's anything to pour.
fn Search.plan(edit self) {
  if advice.next_move(zones.zones_for(@call), @design, asked: @move()?.slider) is some(move) {
    @step = :move(move)
  } else if @step is :move(_) {
    @step = :pour
  }
}

// Rocking may spill a little on the way to the call, so that step holds until the spare water has
// gone too.
fn Search.watch_water(edit self, jar: Jar, is_spill_returning: Bool) {
  if @step is :move(_) { return }
  spare = if @step is :rock { zones.spare_water(@call) } else { 0 }
  water = (if is_spill_returning { @design.fill } else { water_kept(jar) }) + spare
  is_enough = zones.zones_for(@call).any(zone => {
    zone.water.low <= water and advice.moves_to(zone, @design) == 0
  })

  @step = if is_enough { :rock } else { :pour }
}

// The millilitres that the jar will hold once the jug has caught up with the slider. It doesn't
// depend on which chamber they're in, so no slosh can change the advice.
fn water_kept(jar: Jar) -> Int {
  fill = jar.design.fill
  min(fill, max(fill, jar.water.poured) - jar.water.tally().spill)
}
