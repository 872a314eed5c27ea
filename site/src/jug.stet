// What goes in at the spout: the water that the visitor asks for, and the spill on its way back.
import ./air { ticks_per_second }
import ./jar { Jar }

// The message outlasts a pour by this much, so that it doesn't blink between nudges of the slider.
const message_ticks = ticks_per_second / 2

// `is_spill_asked_for` is true from when the visitor asks for the spill until it's all back.
// `is_stalled` is true from when the visitor's pour meets a full spout until that pour is over.
pub type Jug {
  pub readonly is_spill_asked_for: Bool = false,
  is_stalled: Bool = false,
  message_ticks_left: Size = 0,
}
  // The message is gone within half a second of there being no pour to explain.
  claim @message_ticks_left <= 120

pub fn Jug.new() -> Jug { Jug {} }

pub fn Jug.ask_for_spill(edit self) { @is_spill_asked_for = true }

pub fn Jug.says_spout_is_full(self) -> Bool { @message_ticks_left > 0 }

// Pours for one tick.
pub fn Jug.tick(edit self, edit jar: Jar, is_call_playing: Bool) {
  spec before = old jar
  spec lack = before.design.fill - before.water.poured
  spec is_spill_due = old @is_spill_asked_for or is_call_playing and not before.is_flooded()

  // Only the Water slider changes what has been poured in.
  spec change = if lack < 0 { -1 } else if lack > 0 and before.has_room() { 1 } else { 0 }
  claim jar.water.poured == before.water.poured + change and jar.design == before.design

  // Spill goes back through the spout whenever it's due and the slider's water has left room.
  // Otherwise it stays put, unless the slider is taking water out. The spout holds 716,702
  // microlitres, and the jug stops 15,000 short of that.
  spec spout = before.water.spout + change * 1000
  spec has_room = spout <= 716_702 - 15_000
  spec returned = if is_spill_due and has_room { min(before.water.spill, 1000) } else { 0 }
  claim if change >= 0 {
    jar.water.spill == before.water.spill - returned and jar.water.spout == spout + returned
  }

  // A call's own pouring never becomes the visitor's, so it can't outlast the call.
  claim @is_spill_asked_for == (old @is_spill_asked_for and jar.water.spill > 0)

  // If the visitor is still waiting for water and none went in, the message shows.
  claim if @is_awaited(jar) and jar.water.spout <= before.water.spout { @says_spout_is_full() }

  // It starts only at a full spout, and then holds for just as long as the visitor is waiting.
  claim @is_stalled == (@is_awaited(jar) and (old @is_stalled or not jar.has_room()))
  claim if @is_stalled {
    @says_spout_is_full()
  } else {
    @message_ticks_left == max(old @message_ticks_left - 1, 0)
  }

  // A playing call would run dry without its spill, which it takes back between floods.
  is_refilling = is_call_playing and not jar.is_flooded()
  jar.adjust_fill()
  if @is_spill_asked_for or is_refilling { jar.return_spill() }
  if jar.water.spill == 0 { @is_spill_asked_for = false }

  is_unfinished = jar.water.poured < jar.design.fill or @is_spill_asked_for
  @is_stalled = is_unfinished and (@is_stalled or not jar.has_room())
  @message_ticks_left = if @is_stalled { message_ticks } else { max(@message_ticks_left - 1, 0) }
}

// Whether some of the water that the visitor asked for has yet to go in.
spec fn Jug.is_awaited(self, jar: Jar) -> Bool {
  jar.design.fill > jar.water.poured or @is_spill_asked_for and jar.water.spill > 0
}
