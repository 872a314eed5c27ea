// What a visitor has heard on borrowed jars, and found on their own.
import ./jar { Design }
import ./listener { Call, Listener }
import ./synth { Cue }

pub type Mark = heard | found

// While the jar is a borrowed one, `set_aside` has the visitor's own last settings.
pub type Notebook {
  pub readonly set_aside: Design? = none,
  pub readonly found: List<Call> = [],
  pub readonly latest: Call? = none,
  heard: List<Call> = [],
  listener: Listener = Listener(),
}

pub fn Notebook.new() -> Notebook { Notebook {} }

pub fn Notebook.is_borrowing(self) -> Bool { @set_aside is not none }

pub fn Notebook.mark(self, call: Call) -> Mark? {
  if @found.has(call) { :found } else if @heard.has(call) { :heard } else { none }
}

// Notes that a call's jar has taken the place of one with this design.
pub fn Notebook.borrow(edit self, replaced: Design) {
  if not @is_borrowing() { @set_aside = replaced }
  @listener = Listener()
}

// Notes that the jar is the visitor's own. A call that a borrowed jar began has to begin again.
pub fn Notebook.own(edit self) {
  if @is_borrowing() { @listener = Listener() }
  @set_aside = none
}

// Listens for one tick, and returns the calls that have just been made.
pub fn Notebook.hear(edit self, cue: Cue) -> List<Call> {
  calls = @listener.hear(cue)
  for call in calls {
    if @is_borrowing() {
      if not @heard.has(call) { @heard.push(call) }
    } else if not @found.has(call) {
      @found.push(call)
    }

    @latest = call
  }

  calls
}
