// The jars that make each call. They were measured and not derived, so after any change to the
// physics, the listener or the rocking hand, run slow/survey.stet.
import ./design { Slider }
import ./listener { Call }

// A stretch of a slider, with both of its ends. No slider goes further than Water.
pub data Span { low: Int, high: Int } where 0 <= low <= high <= Slider.water.most

pub fn Span.has(self, amount: Int) -> Bool { @low <= amount <= @high }

// Every jar whose four settings are in these spans makes the call, whatever its water was doing,
// within 30 seconds of "Rock it for me".
pub data Zone { water: Span, tube: Span, cavity: Span, second: Span }
  where water.high - water.low >= 100

pub fn Zone.span(self, slider: Slider) -> Span {
  match slider {
    :water => @water
    :tube => @tube
    :cavity => @cavity
    :second => @second
  }
}

// A zone's call is still made with this many millilitres less than its least water. A flood that
// bubbles has to spill, so that needs more in hand.
pub fn spare_water(call: Call) -> Int {
  if call == :bubbles { 50 } else { 20 }
}

// No steady tilt can spill a jar below 619 ml. So only the bubbles' zones start above 600, and no
// other call can lose its water again while the visitor reads the next step.
pub fn zones_for(call: Call) -> List<Zone> {
  rows = match call {
    :sigh => sigh
    :warble => warble
    :chirps => chirps
    :duet => duet
    :breath => breath
    :bubbles => bubbles
  }

  rows.map(row => Zone {
    water: Span { low: row[0], high: row[1] },
    tube: Span { low: row[2], high: row[3] },
    cavity: Span { low: row[4], high: row[5] },
    second: Span { low: row[6], high: row[7] },
  })
}

// Each row has the least and the most for Water, Tube, the cavity and Second whistle.
const sigh: List<[Int; 8]> = [
  [250, 1150, 9, 11, 6, 14, 0, 6],
  [250, 1100, 10, 11, 4, 14, 0, 6],
  [250, 1100, 11, 11, 3, 14, 0, 6],
  [200, 1200, 9, 10, 7, 14, 0, 6],
  [200, 1200, 8, 10, 11, 14, 0, 6],
  [600, 900, 9, 13, 7, 14, 0, 6],
  [600, 1000, 9, 12, 6, 14, 0, 6],
]

const warble: List<[Int; 8]> = [
  [300, 1000, 12, 13, 2, 6, 0, 6],
  [300, 1000, 13, 14, 3, 14, 0, 6],
  [200, 700, 12, 14, 4, 13, 0, 6],
  [150, 650, 12, 14, 5, 14, 0, 6],
  [450, 900, 12, 15, 4, 8, 0, 6],
  [250, 1000, 13, 15, 6, 14, 0, 6],
  [600, 950, 13, 21, 8, 14, 0, 6],
  [400, 750, 12, 20, 9, 11, 0, 6],
  [400, 950, 13, 24, 10, 14, 0, 6],
  [250, 650, 12, 22, 11, 14, 0, 6],
]

const chirps: List<[Int; 8]> = [
  [300, 700, 13, 24, 1, 2, 0, 2],
  [150, 500, 13, 19, 2, 3, 0, 3],
  [250, 1000, 15, 24, 1, 3, 0, 3],
  [200, 550, 14, 22, 1, 4, 0, 4],
  [250, 900, 15, 24, 1, 4, 0, 4],
  [250, 700, 15, 24, 1, 5, 0, 5],
  [200, 650, 15, 21, 1, 6, 0, 6],
  [400, 550, 15, 24, 1, 6, 0, 6],
  [200, 500, 16, 22, 1, 7, 0, 6],
  [150, 450, 16, 20, 7, 8, 0, 6],
]

const duet: List<[Int; 8]> = [
  [400, 1200, 13, 24, 1, 14, 1, 6],
  [500, 1200, 12, 24, 1, 14, 1, 6],
  [300, 1200, 11, 20, 2, 14, 2, 6],
  [250, 1200, 10, 18, 3, 14, 3, 6],
  [300, 1200, 9, 24, 4, 14, 4, 6],
  [150, 1200, 10, 14, 4, 14, 4, 6],
]

const breath: List<[Int; 8]> = [
  [100, 1100, 6, 11, 1, 14, 0, 6],
  [150, 1100, 6, 15, 1, 14, 0, 6],
  [200, 1200, 7, 18, 1, 14, 0, 6],
  [250, 1200, 7, 22, 1, 14, 0, 6],
  [300, 1200, 7, 24, 1, 14, 0, 6],
]

const bubbles: List<[Int; 8]> = [
  [750, 1200, 14, 20, 1, 14, 0, 6],
  [800, 1200, 13, 24, 1, 14, 0, 6],
  [950, 1200, 12, 24, 1, 14, 0, 6],
  [1000, 1200, 11, 24, 1, 14, 0, 6],
  [1050, 1200, 10, 24, 1, 14, 0, 6],
  [1100, 1200, 9, 24, 1, 14, 0, 6],
]
