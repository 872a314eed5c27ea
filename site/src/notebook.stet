// What a visitor has heard on borrowed jars, and found on their own.
import ./design { Design }
import ./listener { Call, Listener }
import ./synth { Cue }

pub type Mark = heard | found

// While the jar is a borrowed one, `set_aside` has the visitor's own last settings.
pub type Notebook {
  pub readonly set_aside: Design? = none,
  pub readonly found: List<Call> = [],
  pub readonly latest: Call? = none,
  heard: List<Call> = [],
  listener: Listener = Listener(),
}
  // The score counts each call once.
  claim every i in 0..@found.size {
    every earlier in 0..i { @found[earlier] != @found[i] }
  }

pub fn Notebook.new() -> Notebook {
  claim result.set_aside is none and every call: Call { result.mark(call) is none }

  Notebook {}
}

pub fn Notebook.is_borrowing(self) -> Bool { @set_aside is not none }

pub fn Notebook.mark(self, call: Call) -> Mark? {
  claim (result == :found) == @found.has(call)

  if @found.has(call) { :found } else if @heard.has(call) { :heard } else { none }
}

// Notes that a call's jar has taken the place of one with this design.
pub fn Notebook.borrow(edit self, replaced: Design) {
  claim @set_aside == (old @set_aside else replaced) and @found == old @found

  if not @is_borrowing() { @set_aside = replaced }
  @listener = Listener()
}

// Notes that the jar is the visitor's own. A call that a borrowed jar began has to begin again.
pub fn Notebook.own(edit self) {
  // Nothing that a borrowed jar sounded is remembered, and nothing that their own did is lost.
  claim identical(@listener, if old @set_aside is none { old @listener } else { Listener() })
  claim @set_aside is none and @found == old @found

  if @is_borrowing() { @listener = Listener() }
  @set_aside = none
}

// Listens for one tick, and returns the calls that have just been made.
pub fn Notebook.hear(edit self, cue: Cue) -> List<Call> {
  // A call is found just when it's made on the visitor's own jar, and then it stays found.
  claim every call: Call {
    @found.has(call) == (old @found.has(call) or @set_aside is none and result.has(call))
  }

  claim @set_aside == old @set_aside

  calls = @listener.hear(cue)
  for call in calls {
    if @is_borrowing() {
      if not @heard.has(call) { @heard.push(call) }
    } else if not @found.has(call) {
      @found.push(call)
    }

    @latest = call
  }

  calls
}
