// One visitor's time with the jar: its water, who's rocking it, whose it is, the calls that it has
// made and what the potter makes of it. It holds no puff, so no puff can change any of that.
import ./design { Design }
import ./hand { Hand }
import ./hiss { HissWatch }
import ./jar { Jar }
import ./jug { Jug }
import ./listener { Call }
import ./notebook { Notebook }
import ./recipes
import ./search { Help, Search }
import ./speaker { Speaker }
import ./synth { Cue }

const opening_design = Design { fill: 450, bore: 19, cavity: 3 }

// Other files may work the hand and the jug. The rest change together, and only in this file.
pub type Visit {
  pub hand: Hand = :away,
  pub jug: Jug = Jug(),
  pub readonly jar: Jar = Jar(opening_design),
  pub readonly notebook: Notebook = Notebook(),
  pub readonly help: Help = :waiting,
  pub readonly hiss_watch: HissWatch = HissWatch(),
}

pub fn Visit.new() -> Visit { Visit {} }

pub fn Visit.redesign(edit self, design: Design) {
  @jar.redesign(design)
  @take_over_jar()
  @update_advice()
}

pub fn Visit.start_search(edit self, call: Call) {
  // A search never touches the visitor's own jar, and never runs on a borrowed one.
  claim if old @notebook.set_aside is some(own) {
    @jar.design == own
      and @jar.water.poured == own.fill
      and @jar.water.spill == 0
      and @hand is :away
  } else {
    identical(@jar, old @jar) and identical(@hand, old @hand) and identical(@jug, old @jug)
  }

  claim @notebook.set_aside is none

  // Their own jar comes back level, so that it neither spills nor sounds until they rock it.
  if @notebook.set_aside is some(own) {
    @jar = Jar(own)
    @hand = :away
    @take_over_jar()
  }

  @help = :searching(Search(call, @jar, @is_spill_coming_back()))
  @update_advice()
}

pub fn Visit.end_search(edit self) { @help = :waiting }

pub fn Visit.toggle_recipe(edit self, call: Call) {
  // A call's jar is always noted as borrowed.
  claim before Jar.start_over(_, _) { Notebook.borrow called }

  @end_search()
  if @is_playing(call) {
    @hand = :away
    return
  }

  @notebook.borrow(@jar.design)
  @jar.start_over(recipes.design_for(call))
  @hand = :rocking(recipes.first_rock(call))
  @update_advice()
}

pub fn Visit.is_playing(self, call: Call) -> Bool {
  @hand is :rocking(_) and @jar.design == recipes.design_for(call)
}

// Returns the calls that have just been made.
pub fn Visit.tick(edit self) -> List<Call> {
  claim Jar.tick.calls.size == 1
  claim every Jar.tick(moved, _) returned _ { identical(@jar, moved) }

  // A rocking hand goes by the jar's own air, and no rocking changes whose jar it is.
  claim Hand.tick.calls.size == 1
  claim before Hand.tick(_, outflow) { outflow == old @jar.outflow }
  claim @notebook.set_aside == old @notebook.set_aside

  // Only the jar's own voices are listened to.
  claim Visit.listen_to.calls.size == 1
  claim every Visit.listen_to(_, heard) returned _ {
    identical(heard.voice, @jar.voice()) and identical(heard.second_voice, @jar.second_voice())
  }

  before = @jar.water
  @jug.tick(edit @jar, @is_any_playing())
  @hand.tick(@jar.outflow)
  @jar.tick(@hand.aim())
  @listen_to(synth.cue_for(@jar, before))
}

fn Visit.listen_to(edit self, cue: Cue) -> List<Call> {
  claim before Notebook.hear(_, heard) { identical(heard, cue) }
  claim before HissWatch.hear(_, heard) { identical(heard, cue) }

  @hiss_watch.hear(cue)
  @update_advice()
  calls = @notebook.hear(cue)
  if @help.search()?.call is some(sought) and calls.has(sought) { @help = :praising(sought) }
  calls
}

// The jar now has a shape of the visitor's own, which has yet to sing or hiss.
fn Visit.take_over_jar(edit self) {
  @notebook.own()
  @hiss_watch = HissWatch()
}

fn Visit.update_advice(edit self) {
  // Advice moves no water, and makes no sound.
  claim identical(@jar, old @jar) and identical(@hand, old @hand) and identical(@jug, old @jug)
  claim never uses Speaker

  // Slow air is no fault of a borrowed jar, and a search has better advice to give.
  if @notebook.is_borrowing() or @help is :searching(_) { @hiss_watch.excuse() }
  is_spill_coming_back = @is_spill_coming_back()
  if edit @help is :searching(search) { search.follow(@jar, is_spill_coming_back) }
}

fn Visit.is_any_playing(self) -> Bool { Call.all.any(call => @is_playing(call)) }

// Either the visitor has asked for the spill, or a playing call will take it back by itself.
fn Visit.is_spill_coming_back(self) -> Bool { @jug.is_spill_asked_for or @is_any_playing() }
