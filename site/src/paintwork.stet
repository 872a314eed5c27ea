// The front half of the jar, which the cutaway takes off. It's painted in cream and black on red.
import ./clay { Face, Silhouette, outer_radius }
import ./design { Bore }
import ./shape { Chamber, bird, spout }
import ./svg

// One step-and-wave, a pattern that runs through much Andean pottery and cloth.
const fret = "h 4 v -7 h 5 v -7 h 5 v -8 h 19 v 15 h -10 v -6 h 4 v 2 h 2 v -7 h -11 v 18 Z"

pub view Paintwork(bore: Bore, is_shown: Bool) {
  <g class="paintwork" class.shown={is_shown}>
    <g class="slip"><Silhouette bore={bore}/></g>
    <Ball chamber={spout}><Frieze/></Ball>
    <Ball chamber={bird}><Wing/></Ball>
    <g transform="translate({svg.pair(spout.centre)}) rotate({spout.neck_angle})">
      <path class="cream" d="M -16 -104 h 32 v 5 h -32 Z M -17 -76 h 34 v 3 h -34 Z"/>
    </g>
    <path
      class="cream"
      d="M 152 -143 Q 140 -162 122 -150 Q 110 -141 97 -141 Q 112 -128 132 -131 Q 145 -131 152 -143 Z"
    />
    <path class="line" d="M 103 -119 Q 120 -104 143 -108 M 97 -114 Q 116 -96 141 -100"/>
    <Face/>
  </g>
}

// The children are painted around the ball's centre.
view Ball(chamber: Chamber, children: view()) {
  <g transform="translate({svg.pair(chamber.centre)})">
    <g clip-path="url(#ball)">children()</g>
    <circle r={outer_radius + 2.0} fill="url(#burnish)"/>
  </g>
}

view Frieze() {
  <path
    class="cream"
    d="M -70 -20 H 70 V 20 H -70 Z M -70 -29 H 70 v 3 H -70 Z M -70 26 H 70 v 3 H -70 Z"
  />
  for x in [-72, -36, 0, 36] { <path class="soot" d="M {x} 11 {fret}"/> }
  <path class="dotted" d="M -45 -38 H 46 M -45 38 H 46"/>
}

view Wing() {
  <path
    class="cream"
    d="M 12 -30 C 48 -30 50 28 8 32 C -18 34 -42 18 -57 -16 C -34 -14 -14 -30 12 -30 Z"
  />
  <path class="feather" d="M 4 -14 Q -20 -4 -46 -9 M 4 1 Q -16 9 -38 3 M 4 15 Q -10 20 -26 14"/>
  <circle class="soot" cx="20" r="12"/>
  <circle class="cream" cx="20" r="7.5"/>
  <circle class="slip" cx="20" r="2"/>
  <path class="dotted" d="M 50 -16 Q 56 22 28 42 Q 4 54 -24 42"/>
}
