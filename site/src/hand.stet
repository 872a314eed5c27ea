// Whoever is holding the jar. There's one hand at a time, and the latest to take hold has it.
import ./air { tick_seconds }
import ./point { Point }
import ./shape { greatest_tilt }

// Close to the pivot, a small move would swing the jar wildly, so a grip counts as this far out.
const shortest_lever = 70.0

// Rocking turns back once the air has slowed to this many microlitres a second, within these times.
const spent_flow = 6000
const shortest_rock_seconds = 1.2
const longest_rock_seconds = 8.0
const rocking_tilt = 32.0

pub table Side | sign: F64 {
  spout        | -1.0
  bird         | 1.0
}

pub data Grip { pointer: Int, at: Point, aim: F64 }
pub data Rock { toward: Side, seconds: F64 = 0.0 }

pub type Hand =
  | away
  | dragging(Grip)
  | pressing(sides: List<Side>)
  | propping(aim: F64)
  | rocking(Rock)

// The angle that the jar is being turned to. With no hand on it, it swings back to level.
pub fn Hand.aim(self) -> F64 {
  match self {
    :away => 0.0
    :dragging(grip) => grip.aim
    :pressing(sides) => (sides.last()?.sign else 0.0) * greatest_tilt
    :propping(aim) => aim
    :rocking(rock) => rock.toward.sign * rocking_tilt
  }
}

// A second finger doesn't take the jar from the first.
pub fn Hand.grab(edit self, pointer: Int, at: Point, tilt: F64) {
  if self is :dragging(grip) and grip.pointer != pointer { return }
  self = :dragging(Grip { pointer, at, aim: tilt })
}

// Turns the jar by the angle that the pointer has swept around the pivot.
pub fn Hand.drag(edit self, pointer: Int, to: Point) {
  :dragging(grip) = self else return
  if grip.pointer != pointer { return }
  sweep = grip.at.x * to.y - grip.at.y * to.x
  lever = max(grip.at.length(), shortest_lever) * max(to.length(), shortest_lever)
  aim = grip.aim + (sweep / lever).clamp(-1.0, 1.0).asin().to_degrees()
  self = :dragging(Grip { pointer, at: to, aim: aim.clamp(-greatest_tilt, greatest_tilt) })
}

pub fn Hand.drop(edit self, pointer: Int) {
  if self is :dragging(grip) and grip.pointer == pointer { self = :away }
}

// If both keys are held, the later one wins.
pub fn Hand.press(edit self, side: Side) { self = :pressing(@sides_but(side) + [side]) }

pub fn Hand.release(edit self, side: Side) {
  if self is not :pressing(_) { return }
  sides = @sides_but(side)
  self = if sides.is_empty() { :away } else { :pressing(sides) }
}

fn Hand.sides_but(self, side: Side) -> List<Side> {
  if self is :pressing(sides) { sides.filter(held => held != side) } else { [] }
}

pub fn Hand.toggle_rocking(edit self) {
  self = if self is :rocking(_) { :away } else { :rocking(Rock { toward: :bird }) }
}

// Ends a hold whose own ending may never be reported, as when the window loses the focus.
pub fn Hand.lose_touch(edit self) {
  if self is :dragging(_) | :pressing(_) { self = :away }
}

// A rocking hand listens, and turns back when the jar has run out of breath.
pub fn Hand.tick(edit self, outflow: Int) {
  :rocking(rock) = self else return
  seconds = rock.seconds + tick_seconds
  is_spent = seconds > shortest_rock_seconds and outflow.abs() < spent_flow
  self = if is_spent or seconds > longest_rock_seconds {
    :rocking(Rock { toward: if rock.toward == :bird { :spout } else { :bird } })
  } else {
    :rocking(Rock { ..rock, seconds })
  }
}
