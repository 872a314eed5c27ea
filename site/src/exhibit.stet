// The exhibit's state, and the loop that keeps it moving.
import ./air { tick_seconds }
import ./jar { Design, Jar }

// A hidden tab gets no frames, so a long gap counts as a short one.
const longest_frame_seconds = 0.1

pub var jar = Jar(Design { fill: 450, bore: 19, cavity: 3 })
var aim = 0.0

pub fn prop_at(degrees: Int) { @aim = F64(degrees) }

task run {
  var last_frame = await Window.next_frame(), seconds_owed = 0.0
  loop {
    now = await Window.next_frame()
    seconds_owed += min((now - last_frame) / 1000.0, longest_frame_seconds)
    last_frame = now
    while seconds_owed >= tick_seconds {
      seconds_owed -= tick_seconds
      @jar.tick(@aim)
    }
  }
}
