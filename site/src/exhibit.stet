// The exhibit's state, and the loop that keeps it moving.
import ./air { tick_seconds }
import ./design { Design }
import ./hand { Hand, Rock, Side }
import ./hiss { HissWatch }
import ./jar { Jar }
import ./jug { Jug }
import ./listener { Call }
import ./notebook { Notebook }
import ./paper { Paper }
import ./point { Point }
import ./puff { Puff }
import ./recipes
import ./search { Search }
import ./speaker { Speaker }
import ./specks { Specks }
import ./synth { Cue }
import ./water { Water }

// A hidden tab gets no frames, so a long gap counts as a short one.
const longest_frame_seconds = 0.1

const opening_design = Design { fill: 450, bore: 19, cavity: 3 }

pub var jar = Jar(opening_design)
pub var jug = Jug()
pub var hand = Hand.away
pub var puff = Puff.spent
pub var specks = Specks {}
pub var is_muted = false
pub var is_cut_open = true
pub var notebook = Notebook()
pub var hiss_watch = HissWatch()
pub var paper = Paper()
pub var search: Search? = none

// The call that the last search ended by finding.
pub var congratulated: Call? = none

// Readies the page for the next visitor.
pub fn start_again() {
  @jar = Jar(opening_design)
  @jug = Jug()
  @hand = :away
  @puff = :spent
  @specks = Specks {}
  @is_muted = false
  @is_cut_open = true
  @notebook = Notebook()
  @hiss_watch = HissWatch()
  @paper = Paper()
  end_search()
}

pub fn redesign(design: Design) {
  @jar.redesign(design)
  @notebook.own()
  @hiss_watch = HissWatch()
  update_advice()
}

pub fn start_search(call: Call) {
  // A search never touches the visitor's own jar, and never runs on a borrowed one.
  claim if old @notebook.set_aside is some(own) {
    @jar.design == own
      and @jar.water.poured == own.fill
      and @jar.water.spill == 0
      and @hand is :away
  } else {
    identical(@jar, old @jar) and identical(@hand, old @hand) and identical(@jug, old @jug)
  }

  claim @notebook.set_aside is none

  // Their own jar comes back level, so that it neither spills nor sounds until they rock it.
  if @notebook.set_aside is some(own) {
    @jar = Jar(own)
    @hand = :away
    @notebook.own()
    @hiss_watch = HissWatch()
  }

  @search = Search(call, @jar, is_spill_returning())
  @congratulated = none
  @hiss_watch.excuse()
}

pub fn end_search() {
  @search = none
  @congratulated = none
}

fn update_advice() {
  // Advice moves no water, and makes no sound.
  claim identical(@jar, old @jar) and identical(@hand, old @hand) and identical(@jug, old @jug)
  claim never uses Speaker

  is_returning = is_spill_returning()
  if edit @search is some(under_way) { under_way.follow(@jar, is_returning) }
}

pub fn try_whistle() {
  // A press changes nothing about the jar, its calls or the potter's words.
  claim identical(@jar, old @jar) and identical(@hand, old @hand) and identical(@jug, old @jug)
  claim identical(@notebook, old @notebook) and identical(@hiss_watch, old @hiss_watch)
  claim identical(@search, old @search)

  @puff.ask()
}

fn is_spill_returning() -> Bool { @jug.is_returning_spill or is_any_playing() }

pub fn return_spill() { @jug.ask_for_spill() }
pub fn toggle_mute() { @is_muted = not @is_muted }
pub fn toggle_cutaway() { @is_cut_open = not @is_cut_open }

pub fn grab(pointer: Int, at: Point) { @hand.grab(pointer, at, @jar.sway.tilt) }
pub fn drag(pointer: Int, to: Point) { @hand.drag(pointer, to) }
pub fn drop(pointer: Int) { @hand.drop(pointer) }
pub fn press(side: Side) { @hand.press(side) }
pub fn release(side: Side) { @hand.release(side) }
pub fn prop_at(degrees: Int) { @hand = :propping(F64(degrees)) }

pub fn toggle_rocking() {
  @hand = if @hand is :rocking(_) { :away } else { :rocking(Rock { toward: :bird }) }
}

pub fn is_playing(call: Call) -> Bool {
  @hand is :rocking(_) and @jar.design == recipes.design_for(call)
}

fn is_any_playing() -> Bool { Call.all.any(call => is_playing(call)) }

pub fn toggle_recipe(call: Call) {
  // A call's jar is always noted as borrowed.
  claim before Jar.start_over(_, _) { Notebook.borrow called }

  end_search()
  if is_playing(call) {
    @hand = :away
    return
  }

  @notebook.borrow(@jar.design)
  @jar.start_over(recipes.design_for(call))
  @hand = :rocking(recipes.first_rock(call))
  @hiss_watch = HissWatch()
}

// A key that's let go in another window is never reported.
task let_go_on_leaving {
  loop {
    await Window.wait_for(["blur"])
    @hand.lose_touch()
  }
}

task run {
  var last_frame = await Window.next_frame(), seconds_owed = 0.0
  loop {
    now = await Window.next_frame()
    seconds_owed += min((now - last_frame) / 1000.0, longest_frame_seconds)
    last_frame = now
    ticks = (seconds_owed / tick_seconds).to_int_clamped(0)
    seconds_owed -= F64(ticks) * tick_seconds
    play_frame(ticks, @is_muted)
  }
}

fn play_frame(ticks: Size, is_silent: Bool) {
  // The speaker gets the cues of this frame's ticks, all of them and in order, or else silence.
  claim Speaker.play.calls.size == 1 and tick.calls.size == ticks
  claim before Speaker.play(played) {
    if is_silent {
      identical(played, [Cue {}])
    } else {
      played.size == tick.calls.size
        and every i, call in tick.calls { identical(call.result, some(played[i])) }
    }
  }

  var cues = List<Cue>()
  for _ in 0..ticks {
    invariant cues.size == tick.calls.size
    invariant every i, call in tick.calls { identical(call.result, some(cues[i])) }

    cues.push(tick())
  }

  Speaker.play(if is_silent { [Cue {}] } else { cues })
}

fn tick() -> Cue {
  // The cue has the voices of the jar as this tick leaves it, with any puff blowing through it.
  claim Jar.tick.calls.size == 1 and Puff.tick.calls.size == 1
  claim every Jar.tick(moved, _) returned _ {
    every Puff.tick(breath, _) returned _ {
      identical(result.voice, breath.through(moved).voice())
        and identical(result.second_voice, breath.through(moved).second_voice())
    }
  }

  // Only the jar's own voices are listened to, so a puff counts toward no call and no message.
  claim listen_to.calls.size == 1
  claim every Jar.tick(moved, _) returned _ {
    every listen_to(heard) returned _ {
      identical(heard.voice, moved.voice()) and identical(heard.second_voice, moved.second_voice())
    }
  }

  // A proof can't follow a var from one line to the next, so this works on a copy.
  var next = @jar
  before = next.water
  @jug.tick(edit next, is_any_playing())
  @hand.tick(next.outflow)
  next.tick(@hand.aim())
  @jar = next
  cue = sound_with_puff(next, before, speaker.is_starting)
  listen_to(synth.cue_for(next, before))
  update_advice()
  cue
}

// Moves any puff on, and then draws and returns all that there is to hear.
fn sound_with_puff(moved: Jar, before: Water, is_sound_starting: Bool) -> Cue {
  // A puff moves no water, slider or tilt, and changes no mark, message or search.
  claim identical(@jar, old @jar) and identical(@hand, old @hand) and identical(@jug, old @jug)
  claim identical(@notebook, old @notebook) and identical(@hiss_watch, old @hiss_watch)
  claim identical(@search, old @search)

  @puff.tick(is_sound_starting)
  blown = @puff.through(moved)
  @specks.tick(blown, before)
  cue = synth.cue_for(blown, before)
  @paper.trace(cue)
  cue
}

fn listen_to(cue: Cue) {
  claim before Notebook.hear(_, heard) { identical(heard, cue) }
  claim before HissWatch.hear(_, heard) { identical(heard, cue) }

  @hiss_watch.hear(cue)
  if @notebook.is_borrowing() or @search is not none { @hiss_watch.excuse() }
  for call in @notebook.hear(cue) {
    @paper.name(call)
    if @search?.call == call {
      @search = none
      @congratulated = call
    }
  }
}
