// The page's one copy of the exhibit's state. The views read its parts here, and since only this
// file can change it, each control's action is passed on from here to the part that has the rule.
import ./design { Design }
import ./hand { Side }
import ./listener { Call }
import ./point { Point }
import ./speaker
import ./state { State }
import ./synth { Cue }

var state = State {}

// A view that reads one of these is drawn again only when that part changes.
pub live jar = @state.visit.jar
pub live design = @jar.design
pub live jug = @state.visit.jug
pub live hand = @state.visit.hand
pub live notebook = @state.visit.notebook
pub live help = @state.visit.help
pub live search = @help.search()
pub live hiss_watch = @state.visit.hiss_watch
pub live puff = @state.puff
pub live specks = @state.specks
pub live paper = @state.paper
pub live is_muted = @state.is_muted
pub live is_cut_open = @state.is_cut_open

pub fn is_playing(call: Call) -> Bool { @state.visit.is_playing(call) }

pub fn tick() -> Cue {
  claim State.tick.calls.size == 1
  claim every State.tick(_, _) returned cue { identical(result, cue) }

  @state.tick(speaker.is_starting)
}

// Readies the page for the next visitor.
pub fn start_again() { @state = State {} }

pub fn toggle_mute() { @state.is_muted = not @state.is_muted }
pub fn toggle_cutaway() { @state.is_cut_open = not @state.is_cut_open }

pub fn try_whistle() {
  // A press changes nothing about the jar, its calls or the potter's words.
  claim identical(@state.visit, old @state.visit)

  @state.puff.ask()
}

pub fn redesign(design: Design) { @state.visit.redesign(design) }
pub fn return_spill() { @state.visit.jug.ask_for_spill() }
pub fn toggle_recipe(call: Call) { @state.visit.toggle_recipe(call) }
pub fn start_search(call: Call) { @state.visit.start_search(call) }
pub fn end_search() { @state.visit.end_search() }

pub fn grab(pointer: Int, at: Point) { @state.visit.hand.grab(pointer, at, @jar.sway.tilt) }
pub fn drag(pointer: Int, to: Point) { @state.visit.hand.drag(pointer, to) }
pub fn drop(pointer: Int) { @state.visit.hand.drop(pointer) }
pub fn press(side: Side) { @state.visit.hand.press(side) }
pub fn release(side: Side) { @state.visit.hand.release(side) }
pub fn lose_touch() { @state.visit.hand.lose_touch() }
pub fn prop_at(degrees: Int) { @state.visit.hand = :propping(F64(degrees)) }
pub fn toggle_rocking() { @state.visit.hand.toggle_rocking() }
