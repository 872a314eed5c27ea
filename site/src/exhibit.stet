// The exhibit's state, and the loop that keeps it moving.
import ./air { tick_seconds }
import ./hand { Hand, Rock, Side }
import ./jar { Design, Jar }
import ./listener { Call, Listener }
import ./paper { Paper }
import ./point { Point }
import ./recipes
import ./speaker { Speaker }
import ./specks { Specks }
import ./synth { Cue }

// A hidden tab gets no frames, so a long gap counts as a short one.
const longest_frame_seconds = 0.1

pub var jar = Jar(Design { fill: 450, bore: 19, cavity: 3 })
pub var hand = Hand.away
pub var specks = Specks {}
pub var is_muted = false
pub var is_returning_spill = false

// Each call that has been heard, with the latest at the end.
pub var heard: List<Call> = []
pub var paper = Paper()
var listener = Listener()

pub fn redesign(design: Design) { @jar.redesign(design) }
pub fn return_spill() { @is_returning_spill = true }
pub fn toggle_mute() { @is_muted = not @is_muted }

pub fn grab(pointer: Int, at: Point) { @hand.grab(pointer, at, @jar.sway.tilt) }
pub fn drag(pointer: Int, to: Point) { @hand.drag(pointer, to) }
pub fn drop(pointer: Int) { @hand.drop(pointer) }
pub fn press(side: Side) { @hand.press(side) }
pub fn release(side: Side) { @hand.release(side) }
pub fn prop_at(degrees: Int) { @hand = :propping(F64(degrees)) }

pub fn toggle_rocking() {
  @hand = if @hand is :rocking(_) { :away } else { :rocking(Rock { toward: :bird }) }
}

pub fn is_playing(call: Call) -> Bool {
  @hand is :rocking(_) and @jar.design == recipes.design_for(call)
}

pub fn toggle_recipe(call: Call) {
  if is_playing(call) {
    @hand = :away
    return
  }

  @jar.start_over(recipes.design_for(call))
  @hand = :rocking(recipes.first_rock(call))
  @listener = Listener()
}

// A key that's let go in another window is never reported.
task let_go_on_leaving {
  loop {
    await Window.wait_for(["blur"])
    @hand.lose_touch()
  }
}

task run {
  var last_frame = await Window.next_frame(), seconds_owed = 0.0
  loop {
    now = await Window.next_frame()
    seconds_owed += min((now - last_frame) / 1000.0, longest_frame_seconds)
    last_frame = now
    var cues = List<Cue>()
    while seconds_owed >= tick_seconds {
      seconds_owed -= tick_seconds
      cues.push(tick())
    }

    Speaker.play(if @is_muted { [Cue {}] } else { cues })
  }
}

fn tick() -> Cue {
  before = @jar.water
  @jar.adjust_fill()
  if @is_returning_spill {
    @jar.return_spill()
    @is_returning_spill = @jar.water.spill > 0
  }

  @hand.tick(@jar.outflow)
  @jar.tick(@hand.aim())
  @specks.tick(@jar, before)
  cue = synth.cue_for(@jar, before)
  listen_to(cue)
  cue
}

fn listen_to(cue: Cue) {
  @paper.trace(cue)
  for call in @listener.hear(cue) {
    @paper.name(call)
    @heard = @heard.filter(other => other != call) + [call]
  }
}
