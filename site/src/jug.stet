// What goes in at the spout: the water that the visitor asks for, and the spill on its way back.
import ./jar { Jar }

// `is_returning_spill` is true from when the visitor asks for the spill until it's all back.
pub type Jug { pub readonly is_returning_spill: Bool = false }

pub fn Jug.new() -> Jug { Jug {} }

pub fn Jug.ask_for_spill(edit self) { @is_returning_spill = true }

// Pours for one tick.
pub fn Jug.tick(edit self, edit jar: Jar, is_call_playing: Bool) {
  spec before = old jar
  spec lack = before.design.fill - before.water.poured
  spec is_spill_due = old @is_returning_spill or is_call_playing and not before.is_flooded()

  // Spill goes back through the spout whenever it's due and there's room, and otherwise stays put.
  spec returned = if is_spill_due and before.has_room() { min(before.water.spill, 1000) } else { 0 }
  claim if lack == 0 {
    jar.water.spill == before.water.spill - returned
      and jar.water.spout == before.water.spout + returned
  }

  claim if lack > 0 and not is_spill_due { jar.water.spill == before.water.spill }

  // Only the Water slider changes what has been poured in.
  claim jar.water.poured
    == before.water.poured
      + (if lack < 0 { -1 } else if lack > 0 and before.has_room() { 1 } else { 0 })
  claim jar.design == before.design

  // A call's own pouring never becomes the visitor's, so it can't outlast the call.
  claim @is_returning_spill == (old @is_returning_spill and jar.water.spill > 0)

  // A playing call would run dry without its spill, which it takes back between floods.
  is_refilling = is_call_playing and not jar.is_flooded()
  jar.adjust_fill()
  if @is_returning_spill or is_refilling { jar.return_spill() }
  if jar.water.spill == 0 { @is_returning_spill = false }
}
