// The picture: the jar on its stand, over a basin that catches what it spills.
import ./clay
import ./cutaway { Cutaway }
import ./exhibit
import ./labels { Labels }
import ./paintwork { Paintwork }
import ./point { Point }
import ./specks { basin_floor }
import ./spray { Pour, Spray }
import ./svg

const width = 500.0
const height = 335.0

// The pivot is the picture's origin, and is this far from its top.
const pivot_drop = 222.0

// The basin's water rises a millimetre for each of these.
const microlitres_per_mm = 35_000.0

pub view Stage(is_cut_open: Bool) {
  jar = exhibit.jar

  <svg
    class="stage"
    viewBox="{-width / 2.0} {-pivot_drop} {width} {height}"
    class.held={exhibit.hand is :dragging(_)}
    role="img"
    aria-label="The jar"
    tabindex="-1"
    on.pointerdown={if event.button == 0 { exhibit.grab(event.id, place_of(event)) }}
    on.pointermove={exhibit.drag(event.id, place_of(event))}
    on.pointerup={exhibit.drop(event.id)}
    on.pointercancel={exhibit.drop(event.id)}
    on.lostpointercapture={if event.target_is_self { exhibit.drop(event.id) }}
  >
    <Paints/>
    <Stand/>
    <Spray loose={exhibit.specks.loose}/>
    <Pour pouring={exhibit.specks.pouring} tilt={jar.sway.tilt}/>
    <g id="jar" transform="rotate({svg.number(jar.sway.tilt)})">
      <clay.Body bore={jar.design.bore}/>
      <Cutaway jar={jar} puff={exhibit.puff} specks={exhibit.specks}/>
      <Paintwork bore={jar.design.bore} is_shown={not is_cut_open}/>
    </g>
    <Labels is_shown={is_cut_open and jar.sway.tilt.abs() < 1.0}/>
    <circle class="pin" r="4.5"/>
    <Basin spill={jar.water.spill}/>
  </svg>
}

// The event gives pixels on the screen, and the picture may be drawn at any size.
fn place_of(event: PointerEvent) -> Point {
  Point { x: event.x, y: event.y } * (width / event.width) - Point { x: width / 2.0, y: pivot_drop }
}

view Paints() {
  <defs>
    <radialGradient id="lamplight" cy="0.42" r="0.62">
      <stop offset="0" stop-color="#ffb866" stop-opacity="0.26"/>
      <stop offset="1" stop-color="#ffb866" stop-opacity="0.035"/>
    </radialGradient>
    <radialGradient id="burnish" fx="0.36" fy="0.28">
      <stop offset="0" stop-color="#fff3dc" stop-opacity="0.34"/>
      <stop offset="0.45" stop-color="#7a2c10" stop-opacity="0.04"/>
      <stop offset="0.9" stop-color="#2a0d03" stop-opacity="0.3"/>
      <stop offset="1" stop-color="#2a0d03" stop-opacity="0.2"/>
    </radialGradient>
    <clipPath id="ball"><circle r={clay.outer_radius + 2.5}/></clipPath>
    <linearGradient id="pour" x2="0" y2="1">
      <stop offset="0" stop-color="#2fa5ad" stop-opacity="0"/>
      <stop offset="0.6" stop-color="#2fa5ad"/>
    </linearGradient>
    <radialGradient id="hollow" fx="0.56" fy="0.55">
      <stop offset="0" stop-color="#6b3820"/>
      <stop offset="0.42" stop-color="#331a10"/>
    </radialGradient>
    <radialGradient id="roundness" fx="0.6" fy="0.6">
      <stop offset="0" stop-color="#fff" stop-opacity="0.1"/>
      <stop offset="0.6" stop-color="#021418" stop-opacity="0.02"/>
      <stop offset="0.9" stop-color="#021418" stop-opacity="0.16"/>
      <stop offset="1" stop-color="#021418" stop-opacity="0"/>
    </radialGradient>
    <pattern
      id="grit"
      width="23"
      height="19"
      patternUnits="userSpaceOnUse"
      patternTransform="rotate(24)"
    >
      <path
        class="grit dark"
        d="M 2 3 h .6 M 12 1 h .1 M 18 8 h .8 M 7 11 h .1 M 14 16 h .5 M 21 15 h .1"
      />
      <path class="grit" d="M 7 5 h .1 M 13 9 h .5 M 3 16 h .4 M 20 2 h .1"/>
    </pattern>
  </defs>
}

view Stand() {
  <path fill="url(#lamplight)" d="M -186 -218 H 186 L 232 104 H -232 Z"/>
  <path
    class="stand"
    d="M -11 -4 A 11 11 0 0 1 11 -4 V 30 H 20 V 52 H 31 V 74 H 44 V 100 H -44 V 74 H -31 V 52 H -20 V 30 H -11 Z"
  />
  <path
    class="inlay"
    d="M -32 90 v -7 h 11 v -11 h 11 v -11 h 28 v 29 h -22 v -19 h 13 v 11 h -6 M 18 90 h 14"
  />
}

view Basin(spill: Int) {
  live depth = F64(spill) / microlitres_per_mm

  <rect
    id="spill"
    class="spill"
    x="-232"
    y={svg.number(basin_floor - @depth)}
    width="464"
    height={svg.number(@depth)}
  />
  <path
    class="basin"
    d="M -241 76 H -232 V {basin_floor} H 232 V 76 H 241 V 100 Q 241 108 233 108 H -233 Q -241 108 -241 100 Z"
  />
}
