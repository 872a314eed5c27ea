// A jar that makes each call, and the words that go with it.
import ./design { Design }
import ./hand { Rock }
import ./listener { Call }

pub table title(call: Call) -> Str {
  :sigh    => "Long sigh"
  :warble  => "Warble"
  :chirps  => "Run of chirps"
  :duet    => "Duet"
  :breath  => "Drawn breath"
  :bubbles => "Bubbles"
}

pub table explanation(call: Call) -> Str {
  :sigh    => "A narrow tube lets the water seep."
  :warble  => "Small gulps of air shake the note."
  :chirps  => "Big gulps cut off a tiny whistle."
  :duet    => "Two whistles share one breath."
  :breath  => "Water runs back, and sucks air in."
  :bubbles => "Too much water drowns the whistle."
}

pub table design_for(call: Call) -> Design {
  :sigh    => Design { fill: 560, bore: 9, cavity: 12 }
  :warble  => Design { fill: 480, bore: 13, cavity: 7 }
  :chirps  => Design { fill: 400, bore: 20, cavity: 2 }
  :duet    => Design { fill: 540, bore: 10, cavity: 9, second_cavity: 5 }
  :breath  => Design { fill: 480, bore: 11, cavity: 1 }
  :bubbles => Design { fill: 1000, bore: 18, cavity: 6 }
}

// Every call but the breath is made on the way toward the bird.
pub fn first_rock(call: Call) -> Rock {
  Rock { toward: if call == :breath { :spout } else { :bird } }
}
