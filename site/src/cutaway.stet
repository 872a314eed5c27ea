// The hollows that the cutaway shows, and the water in them. All of it turns with the jar.
import math { pi }
import ./currents { Cascade, Currents, Squeeze, Trickle }
import ./design { Cavity }
import ./jar { Jar }
import ./point { Point }
import ./puff { Puff }
import ./shape { Chamber, Pool, ball_radius, bird, spout, tube_y }
import ./specks { Specks }
import ./svg
import ./tube { Ends }
import ./whistle { Voice }

// The air's way from the whistle to the open beak.
const throat = "M {svg.pair(bird.neck_end())} Q 136 -130 154 -125"

pub view Cutaway(jar: Jar, puff: Puff, specks: Specks) {
  // A puff shows at the whistles, but doesn't squeeze the trapped air.
  live blown = puff.through(jar)
  live ends = jar.ends()

  <g class="whistles" class.flooded={jar.is_flooded()}>
    <Whistle id="whistle" cavity={jar.design.cavity} voice={@blown.voice()} angle={-38.0}/>
    if jar.design.second_cavity is some(cavity) {
      <Whistle id="second-whistle" cavity={cavity} voice={@blown.second_voice()} angle={158.0}/>
    }
    <path class="throat" d={throat}/>
  </g>
  <Tube ends={@ends}/>
  <clipPath id="spout-hollow"><Hollow chamber={spout}/></clipPath>
  <clipPath id="bird-hollow"><Hollow chamber={bird}/></clipPath>
  <g id="spout" clip-path="url(#spout-hollow)">
    <Inside pool={@ends.spout}>
      <Cascade jar={jar} chamber={spout}/>
      <Trickle pouring={specks.pouring} tilt={jar.sway.tilt}/>
    </Inside>
  </g>
  <g id="bird" clip-path="url(#bird-hollow)">
    <Inside pool={@ends.bird}>
      <Squeeze outflow={jar.outflow}/>
      <Cascade jar={jar} chamber={bird}/>
    </Inside>
  </g>
  <Currents jar={@blown} specks={specks}/>
}

view Hollow(chamber: Chamber) {
  // The spout is open at its lip, and the bird's neck narrows to a jet.
  live end_radius = if chamber == spout { chamber.neck_radius + 1.0 } else { 2.0 }
  live reach = chamber.neck_reach + (if chamber == spout { 2.5 } else { 0.0 })
  live base = chamber.neck_radius + 1.0

  <circle cx={chamber.centre.x} cy={chamber.centre.y} r={ball_radius}/>
  <path
    transform="translate({svg.pair(chamber.centre)}) rotate({chamber.neck_angle})"
    d="M {-@base} -50 L {-@end_radius} {-@reach} H {@end_radius} L {@base} -50 Z"
  />
}

// The children are drawn in the chamber's air, behind its water.
view Inside(pool: Pool, children: view()) {
  live centre = pool.chamber.centre

  <circle cx={@centre.x} cy={@centre.y} r="130" fill="url(#hollow)"/>
  for i, drop in [-38.0, -20.0, 0.0, 20.0, 38.0] key i {
    <path class="coil" d="M {@centre.x - 60.0} {@centre.y + drop} q 60 -12 120 0"/>
  }
  children()
  if pool.level > -ball_radius { <Water pool={pool}/> }
  <circle cx={@centre.x} cy={@centre.y} r={ball_radius} fill="url(#roundness)"/>
}

// The water is a sheet with a straight top edge, which its hollow trims to shape. We look down on
// it a little, so the far half of its surface shows.
view Water(pool: Pool) {
  live half_width = max(ball_radius.powi(2) - pool.level.powi(2), 0.0).sqrt()

  <g transform="translate({svg.pair(pool.chamber.centre)}) rotate({svg.number(-pool.slant)})">
    <ellipse
      class="surface"
      cy={svg.number(-pool.level)}
      rx={svg.number(@half_width)}
      ry={svg.number(@half_width * 0.09)}
    />
    <rect class="water" x="-250" y={svg.number(-pool.level)} width="500" height="300"/>
  </g>
}

view Tube(ends: Ends) {
  live bore = F64(ends.bore)
  live stream = @bore * ends.upper().cover(ends.bore)

  <clipPath id="tube-hollow">
    <rect x="-56" y={tube_y - @bore / 2.0} width="112" height={@bore}/>
  </clipPath>
  <g id="tube" clip-path="url(#tube-hollow)">
    <rect class="hollow" x="-56" y="-50" width="112" height="50"/>
    <Water pool={ends.lower()}/>
    <rect
      class="water stream"
      x="-56"
      y={svg.number(tube_y + @bore / 2.0 - @stream)}
      width="112"
      height={svg.number(@stream)}
    />
  </g>
}

// A cavity is drawn to scale. It lies at `angle` from the jet, which blows across its opening.
view Whistle(id: Literal, cavity: Cavity, voice: Voice, angle: F64) {
  live radius = (F64(cavity) * 1000.0 * 3.0 / (4.0 * pi)).cbrt()
  live centre = bird.neck_end() + Point.toward(angle, @radius + 1.5)

  <circle
    id={id}
    class="cavity"
    class.singing={voice.is_note()}
    cx={@centre.x}
    cy={@centre.y}
    r={svg.number(@radius)}
  />
}
