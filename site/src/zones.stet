// The jars that make each call. They were measured and not derived, so after any change to the
// physics, the listener or the rocking hand, run slow/survey.stet.
import ./design { Slider }
import ./listener { Call }

// A stretch of a slider, with both of its ends. No slider goes further than Water.
pub data Span { low: Int, high: Int } where 0 <= low <= high <= Slider.water.most

pub fn Span.new(low: Int, high: Int) -> Span { Span { low, high } }
pub fn Span.has(self, amount: Int) -> Bool { @low <= amount <= @high }

// Every jar whose four settings are in these spans makes the call, whatever its water was doing,
// within 30 seconds of "Rock it for me".
pub data Zone { water: Span, tube: Span, cavity: Span, second: Span }
  where water.high - water.low >= 100

pub fn Zone.span(self, slider: Slider) -> Span {
  match slider {
    :water => @water
    :tube => @tube
    :cavity => @cavity
    :second => @second
  }
}

// A zone's call is still made with this many millilitres less than its least water. A flood that
// bubbles has to spill, so that needs more in hand.
pub fn spare_water(call: Call) -> Int {
  if call == :bubbles { 50 } else { 20 }
}

// No steady tilt can spill a jar below 619 ml. So only the bubbles' zones start above 600, and no
// other call can lose its water again while the visitor reads the next step.
pub fn zones_for(call: Call) -> [Zone] {
  match call {
    :sigh => sigh
    :warble => warble
    :chirps => chirps
    :duet => duet
    :breath => breath
    :bubbles => bubbles
  }
}

const sigh: List<Zone> = [
  Zone { water: Span(250, 1150), tube: Span(9, 11), cavity: Span(6, 14), second: Span(0, 6) },
  Zone { water: Span(250, 1100), tube: Span(10, 11), cavity: Span(4, 14), second: Span(0, 6) },
  Zone { water: Span(250, 1100), tube: Span(11, 11), cavity: Span(3, 14), second: Span(0, 6) },
  Zone { water: Span(200, 1200), tube: Span(9, 10), cavity: Span(7, 14), second: Span(0, 6) },
  Zone { water: Span(200, 1200), tube: Span(8, 10), cavity: Span(11, 14), second: Span(0, 6) },
  Zone { water: Span(600, 900), tube: Span(9, 13), cavity: Span(7, 14), second: Span(0, 6) },
  Zone { water: Span(600, 1000), tube: Span(9, 12), cavity: Span(6, 14), second: Span(0, 6) },
]

const warble: List<Zone> = [
  Zone { water: Span(300, 1000), tube: Span(12, 13), cavity: Span(2, 6), second: Span(0, 6) },
  Zone { water: Span(300, 1000), tube: Span(13, 14), cavity: Span(3, 14), second: Span(0, 6) },
  Zone { water: Span(200, 700), tube: Span(12, 14), cavity: Span(4, 13), second: Span(0, 6) },
  Zone { water: Span(150, 650), tube: Span(12, 14), cavity: Span(5, 14), second: Span(0, 6) },
  Zone { water: Span(450, 900), tube: Span(12, 15), cavity: Span(4, 8), second: Span(0, 6) },
  Zone { water: Span(250, 1000), tube: Span(13, 15), cavity: Span(6, 14), second: Span(0, 6) },
  Zone { water: Span(600, 950), tube: Span(13, 21), cavity: Span(8, 14), second: Span(0, 6) },
  Zone { water: Span(400, 750), tube: Span(12, 20), cavity: Span(9, 11), second: Span(0, 6) },
  Zone { water: Span(400, 950), tube: Span(13, 24), cavity: Span(10, 14), second: Span(0, 6) },
  Zone { water: Span(250, 650), tube: Span(12, 22), cavity: Span(11, 14), second: Span(0, 6) },
]

const chirps: List<Zone> = [
  Zone { water: Span(300, 700), tube: Span(13, 24), cavity: Span(1, 2), second: Span(0, 2) },
  Zone { water: Span(150, 500), tube: Span(13, 19), cavity: Span(2, 3), second: Span(0, 3) },
  Zone { water: Span(250, 1000), tube: Span(15, 24), cavity: Span(1, 3), second: Span(0, 3) },
  Zone { water: Span(200, 550), tube: Span(14, 22), cavity: Span(1, 4), second: Span(0, 4) },
  Zone { water: Span(250, 900), tube: Span(15, 24), cavity: Span(1, 4), second: Span(0, 4) },
  Zone { water: Span(250, 700), tube: Span(15, 24), cavity: Span(1, 5), second: Span(0, 5) },
  Zone { water: Span(200, 650), tube: Span(15, 21), cavity: Span(1, 6), second: Span(0, 6) },
  Zone { water: Span(400, 550), tube: Span(15, 24), cavity: Span(1, 6), second: Span(0, 6) },
  Zone { water: Span(200, 500), tube: Span(16, 22), cavity: Span(1, 7), second: Span(0, 6) },
  Zone { water: Span(150, 450), tube: Span(16, 20), cavity: Span(7, 8), second: Span(0, 6) },
]

const duet: List<Zone> = [
  Zone { water: Span(400, 1200), tube: Span(13, 24), cavity: Span(1, 14), second: Span(1, 6) },
  Zone { water: Span(500, 1200), tube: Span(12, 24), cavity: Span(1, 14), second: Span(1, 6) },
  Zone { water: Span(300, 1200), tube: Span(11, 20), cavity: Span(2, 14), second: Span(2, 6) },
  Zone { water: Span(250, 1200), tube: Span(10, 18), cavity: Span(3, 14), second: Span(3, 6) },
  Zone { water: Span(300, 1200), tube: Span(9, 24), cavity: Span(4, 14), second: Span(4, 6) },
  Zone { water: Span(150, 1200), tube: Span(10, 14), cavity: Span(4, 14), second: Span(4, 6) },
]

const breath: List<Zone> = [
  Zone { water: Span(100, 1100), tube: Span(6, 11), cavity: Span(1, 14), second: Span(0, 6) },
  Zone { water: Span(150, 1100), tube: Span(6, 15), cavity: Span(1, 14), second: Span(0, 6) },
  Zone { water: Span(200, 1200), tube: Span(7, 18), cavity: Span(1, 14), second: Span(0, 6) },
  Zone { water: Span(250, 1200), tube: Span(7, 22), cavity: Span(1, 14), second: Span(0, 6) },
  Zone { water: Span(300, 1200), tube: Span(7, 24), cavity: Span(1, 14), second: Span(0, 6) },
]

const bubbles: List<Zone> = [
  Zone { water: Span(750, 1200), tube: Span(14, 20), cavity: Span(1, 14), second: Span(0, 6) },
  Zone { water: Span(800, 1200), tube: Span(13, 24), cavity: Span(1, 14), second: Span(0, 6) },
  Zone { water: Span(950, 1200), tube: Span(12, 24), cavity: Span(1, 14), second: Span(0, 6) },
  Zone { water: Span(1000, 1200), tube: Span(11, 24), cavity: Span(1, 14), second: Span(0, 6) },
  Zone { water: Span(1050, 1200), tube: Span(10, 24), cavity: Span(1, 14), second: Span(0, 6) },
  Zone { water: Span(1100, 1200), tube: Span(9, 24), cavity: Span(1, 14), second: Span(0, 6) },
]
