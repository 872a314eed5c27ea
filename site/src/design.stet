// What the visitor can choose about the jar, and the four sliders that choose it.

// A slider runs from `least` to `most`, a `notch` at a time.
pub table Slider | label: Str       | unit: Str | least: Int | most: Int | notch: Int {
  water          | "Water"          | "ml"      | 0          | 1200      | 10
  tube           | "Tube"           | "mm"      | 6          | 24        | 1
  cavity         | "Whistle cavity" | "ml"      | 1          | 14        | 1
  second         | "Second whistle" | "ml"      | 0          | 6         | 1
}

pub fn Slider.travel(self) -> Int { @most - @least }

// The water that's poured in.
pub type Fill = Int where Slider.water.least <= it <= Slider.water.most

// The width of the tube's hollow.
pub type Bore = Int where Slider.tube.least <= it <= Slider.tube.most

// The hollow inside a whistle.
pub type Cavity = Int where Slider.cavity.least <= it <= Slider.cavity.most

// The bird's head has room for a small second whistle, in the same jet as the first. At its
// slider's least it's plugged, and has no cavity.
pub type SecondCavity = Int where Slider.second.least < it <= Slider.second.most

pub data Design { fill: Fill, bore: Bore, cavity: Cavity, second_cavity: SecondCavity? = none }

pub fn Design.largest_cavity(self) -> Cavity { max(@cavity, @second_cavity else @cavity) }

pub fn Design.setting(self, slider: Slider) -> Int {
  match slider {
    :water => @fill
    :tube => @bore
    :cavity => @cavity
    :second => @second_cavity else slider.least
  }
}

pub fn Design.with_setting(self, slider: Slider, to: Int) -> Design {
  match slider {
    :water => Design { ..self, fill: to }
    :tube => Design { ..self, bore: to }
    :cavity => Design { ..self, cavity: to }
    :second => Design { ..self, second_cavity: SecondCavity.of(to) }
  }
}
