// Whether a finger on a slider means to set it. A browser sets a slider as soon as a finger lands,
// before anyone can tell whether that finger has come to scroll the page.
import ./point { Point }

// A finger may wander this many pixels before it has gone any way at all.
const wander = 10.0

// `setting` is held back for a tap. A finger that lands on a coasting page has come to stop it.
pub data Landing { at: Point, is_braking: Bool, setting: Int? = none }

// `arriving` is a pointer that has gone down with no touch to follow it yet, as a mouse's stays.
pub type Finger = away | arriving | undecided(Landing) | sliding | scrolling

pub fn Finger.pointer_down(edit self) {
  if self is :away { self = :arriving }
}

pub fn Finger.pointer_up(edit self) {
  if self is :arriving { self = :away }
}

// A finger that joins another's scroll gets no pointer events, so it lands without having arrived.
pub fn Finger.land(edit self, landing: Landing) {
  self = if self is :arriving { :undecided(landing) } else { :scrolling }
}

// A move that's exactly diagonal might scroll, so it doesn't slide.
pub fn Finger.move(edit self, to: Point) {
  claim identical(self, old self) or old self is :undecided(_) and self is :sliding
  claim if old self is :undecided(landing) and self is :sliding {
    (to.x - landing.at.x).abs() > (to.y - landing.at.y).abs()
  }

  :undecided(landing) = self else return
  (across, down) = ((to.x - landing.at.x).abs(), (to.y - landing.at.y).abs())
  if across > wander and across > down { self = :sliding }
}

// The browser has taken the touch, to scroll with.
pub fn Finger.cancel(edit self) {
  claim if old self is :away | :arriving { self is :away } else { self is :scrolling }

  self = if self is :away | :arriving { :away } else { :scrolling }
}

// Whether the slider may take this setting now. With no finger down, it's from a mouse or a key.
pub fn Finger.allows(edit self, setting: Int) -> Bool {
  claim result == (old self is :away | :arriving | :sliding)
  claim if old self is not :undecided(_) { identical(self, old self) }
  claim if old self is :undecided(landing) {
    identical(self, :undecided(Landing { ..landing, setting }))
  }

  if edit self is :undecided(landing) { landing.setting = setting }
  self is :away | :arriving | :sliding
}

// Returns the setting that was tapped, if this was a tap.
pub fn Finger.lift(edit self) -> Int? {
  claim if old self is :undecided(landing) and not landing.is_braking {
    result == landing.setting
  } else {
    result is none
  }

  :undecided(landing) = replace(edit self, :away) else return none
  if landing.is_braking { none } else { landing.setting }
}
