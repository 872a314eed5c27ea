// Draws the water and the air that are on the move inside the jar.
import ./jar { Jar }
import ./point { Point }
import ./shape { Chamber, bird, spout, tube_y }
import ./specks { Specks }
import ./svg

// Each of these runs from the trapped air, past the whistles and out of the beak.
const airways = [
  "M 62 -96 Q 96 -92 108 -102 L 122 -124 Q 136 -130 154 -125 Q 172 -123 200 -110",
  "M 84 -72 Q 102 -88 110 -104 L 122 -124 Q 136 -130 154 -125 Q 172 -121 190 -100",
  "M 122 -70 Q 108 -90 112 -106 L 122 -124 Q 136 -130 154 -125 Q 172 -123 204 -122",
]

pub view Currents(jar: Jar, specks: Specks) {
  live bore = F64(jar.design.bore)
  live airiness = if jar.is_flooded() { 0.0 } else { visibility(jar.outflow) }

  <g class="airways" class.inward={jar.outflow < 0} opacity={svg.number(@airiness)}>
    for i, airway in airways key i {
      <path d={airway} stroke-dashoffset={svg.number(F64(i) * 7.0 - specks.air_travel)}/>
    }
  </g>
  <g class="streaks" opacity={svg.number(visibility(jar.stream))}>
    for i, depth in [0.05, 0.3] key i {
      <path
        d="M -38 {tube_y + depth * @bore} H 38"
        stroke-dashoffset={svg.number(F64(i) * 11.0 - specks.stream_travel)}
      />
    }
  </g>
  for i, pocket in specks.pockets key i {
    <circle
      class="gulp"
      cx={svg.number(pocket.at.x)}
      cy={svg.number(pocket.at.y)}
      r={pocket.radius}
    />
  }
}

// How plainly a flow of this many microlitres a second shows, from 0 to 1.
fn visibility(flow: Int) -> F64 { (F64(flow).abs() / 50_000.0).tanh() }

// The stream that falls from the tube into a chamber. The chamber's own water is drawn over it.
pub view Cascade(jar: Jar, chamber: Chamber) {
  live heading = chamber.centre.x.sign()
  live bore = F64(jar.design.bore)
  live width = 0.75 * @bore * visibility(jar.stream)
  live start = Point { x: @heading * 24.0, y: tube_y + (@bore - @width) / 2.0 }
  live bend = @start + Point { x: @heading * 52.0 }
  live end = @bend + Point { x: @heading * 26.0 } + Point.toward(180.0 - jar.sway.tilt, 40.0)

  if F64(jar.stream) * @heading > 0.0 {
    <path
      class="cascade"
      d="M {svg.pair(@start)} Q {svg.pair(@bend)} {svg.pair(@end)}"
      stroke-width={svg.number(@width)}
    />
  }
}

// What the jug pours runs down the spout, and then falls straight.
pub view Trickle(pouring: F64, tilt: F64) {
  live foot = spout.centre + Point.toward(spout.neck_angle, shape.ball_radius)

  if pouring > 0.0 {
    <path
      class="cascade"
      d="M {svg.pair(spout.neck_end() + Point { y: -4.0 })} L {svg.pair(@foot)} l {svg.pair(Point.toward(180.0 - tilt, 120.0))}"
      stroke-width={svg.number(6.0 * pouring)}
    />
  }
}

// Trapped air glows as it's squeezed.
pub view Squeeze(outflow: Int) {
  <circle
    class="squeeze"
    cx={bird.centre.x}
    cy={bird.centre.y}
    r="90"
    opacity={svg.number(0.16 * visibility(max(outflow, 0)))}
  />
}
