// A search for one call, and the step that it's showing. It only ever reads the jar.
import ./advice { Move }
import ./design { Design }
import ./jar { Jar }
import ./listener { Call }
import ./zones

pub type Step = move(Move) | pour | rock

// `design` is the one that the step was worked out for.
pub type Search { pub readonly call: Call, pub readonly step: Step, design: Design }

// What the potter is doing for the visitor. A search that ends in its call gives way to praise.
pub type Help = waiting | searching(Search) | praising(Call)

pub fn Help.search(self) -> Search? {
  if self is :searching(search) { search } else { none }
}

pub fn Search.new(call: Call, jar: Jar, is_spill_coming_back: Bool) -> Search {
  step = if advice.next_move(zones.zones_for(call), jar.design) is some(move) {
    Step.move(move)
  } else {
    pour_or_rock(call, jar, is_spill_coming_back)
  }

  Search { call, step, design: jar.design }
}

pub fn Search.follow(edit self, jar: Jar, is_spill_coming_back: Bool) {
  next_move = if jar.design == @design {
    @move()
  } else {
    advice.next_move(zones.zones_for(@call), jar.design, asked: @move()?.slider)
  }

  @design = jar.design
  if next_move is some(move) {
    @step = :move(move)
    return
  }

  // Rocking may spill a little on the way to the call, so that step holds until the spare water has
  // gone too.
  spare = if @step is :rock { zones.spare_water(@call) } else { 0 }
  @step = pour_or_rock(@call, jar, is_spill_coming_back, spare: spare)
}

pub fn Search.move(self) -> Move? {
  if @step is :move(move) { move } else { none }
}

// The step for a jar whose sliders are right, and which may be `spare` millilitres short.
fn pour_or_rock(call: Call, jar: Jar, is_spill_coming_back: Bool, spare: Int = 0) -> Step {
  water = (if is_spill_coming_back { jar.design.fill } else { water_kept(jar) }) + spare
  is_enough = zones.zones_for(call).any(zone => {
    zone.water.low <= water and advice.moves_to(zone, jar.design) == 0
  })

  if is_enough { :rock } else { :pour }
}

// The millilitres that the jar will hold once the jug has caught up with the slider. It doesn't
// depend on which chamber they're in, so no slosh can change the advice.
fn water_kept(jar: Jar) -> Int {
  fill = jar.design.fill
  min(fill, max(fill, jar.water.poured) - jar.water.tally().spill)
}
