// The jar's clay, as seen from the front. Its colors are in clay.css.
import ./design { Bore }
import ./shape { ball_radius, bird, spout, tube_y }
import ./svg

const wall = 7.0
pub const outer_radius = ball_radius + wall

const handle = "M 50 -104 C 26 -152 -38 -160 -86 -140"

// The clay that's left when the front half of the jar is cut away, before it's hollowed.
pub view Body(bore: Bore) {
  <Handle/>
  <Plumage/>
  <g class="slip"><Silhouette bore={bore}/></g>
  <g class="cut"><Silhouette bore={bore}/></g>
  <g fill="url(#grit)"><Silhouette bore={bore}/></g>
  <Face/>
}

pub view Silhouette(bore: Bore) {
  for side, chamber in [spout, bird] key side {
    <circle cx={chamber.centre.x} cy={chamber.centre.y} r={outer_radius}/>
  }
  <rect x="-50" y={tube_y - F64(bore) / 2.0 - wall} width="100" height={F64(bore) + 2.0 * wall}/>
  <path d="M -22 -22 C -12 -12 -10 -6 -9 0 A 9 9 0 0 0 9 0 C 10 -6 12 -12 22 -22 Z"/>
  <path
    transform="translate({svg.pair(spout.centre)}) rotate({spout.neck_angle})"
    d="M -30 -53 Q -17 -62 -16 -80 L -15 -108 Q -21 -112 -20 -118 H 20 Q 21 -112 15 -108 L 16 -80 Q 17 -62 30 -53 Z"
  />
  <path d="M 66 -116 Q 88 -118 91 -134 A 31 31 0 1 1 149 -117 Q 136 -98 140 -72 Z"/>
}

// The handle is also the bird's tail.
view Handle() {
  <path class="handle edge" d={handle}/>
  <path class="handle" d={handle}/>
  <path class="handle band" d={handle}/>
  <path class="handle dots" d={handle}/>
}

view Plumage() {
  <g class="crest">
    <path d="M 132 -160 Q 116 -182 84 -181 Q 96 -166 112 -156 Z"/>
    <path d="M 120 -160 Q 100 -174 74 -167 Q 88 -155 104 -150 Z"/>
    <path d="M 108 -156 Q 90 -162 72 -151 Q 84 -143 98 -142 Z"/>
  </g>
  <path class="beak" d="M 146 -146 Q 172 -146 184 -124 Q 166 -129 148 -127 Z"/>
  <path class="beak" d="M 146 -123 Q 162 -123 175 -118 Q 162 -109 143 -112 Z"/>
}

pub view Face() {
  <circle class="eye" cx="138" cy="-143" r="6.5"/>
  <circle class="pupil" cx="139" cy="-143" r="3.2"/>
}
