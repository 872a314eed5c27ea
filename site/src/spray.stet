// Draws what leaves the jar, and what's poured into it.
import ./point { Point }
import ./shape { spout }
import ./specks { Speck }
import ./svg

pub view Spray(loose: [Speck]) {
  for i, speck in loose key i {
    <g transform="translate({svg.pair(speck.at)})">
      match speck.kind {
        :ripple => <path
          class="ripple"
          d={arc(speck)}
          opacity={svg.number(speck.life * speck.size)}
        />
        :foam => <circle class="foam" r={svg.number(speck.size)} opacity={svg.number(speck.life)}/>
        :drop => <ellipse
          class="drop"
          rx={svg.number(speck.size)}
          ry={svg.number(speck.size * 1.7)}
        />
      }
    </g>
  }
}

// A ripple widens as it fades.
fn arc(speck: Speck) -> Text {
  radius = 8.0 + 34.0 * (1.0 - speck.life)
  (from, to) = (Point.toward(10.0, radius), Point.toward(120.0, radius))
  "M {svg.pair(from)} A {svg.number(radius)} {svg.number(radius)} 0 0 1 {svg.pair(to)}"
}

// The jug is out of sight, straight above the spout.
pub view Pour(pouring: F64, tilt: F64) {
  live lip = spout.neck_end().turned(tilt)

  if pouring > 0.0 {
    <rect
      class="pour"
      x={svg.number(@lip.x - 3.0 * pouring)}
      y={svg.number(@lip.y - 46.0)}
      width={svg.number(6.0 * pouring)}
      height="52"
      fill="url(#pour)"
    />
  }
}
