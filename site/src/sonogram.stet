// Draws the paper as birdsong is drawn, with time running across and pitch running up.
import ./exhibit
import ./paper { Sheet, visible_columns }
import ./recipes
import ./svg
import ./whistle { Voice }

const height = 104.0

// The pen is at x = 0, and the scale of pitches is in a margin to its right.
const margin = 46

// Breaths and bubbles have no pitch, and are drawn along this line.
const breath_y = 91.0

pub view Sonogram() {
  // A browser can't place things far from the origin, so the roll is measured from its oldest
  // sheet.
  live origin = exhibit.paper.sheets.first()?.start else 0

  <svg
    viewBox="{-visible_columns} 0 {visible_columns + margin} {height}"
    preserveAspectRatio="xMaxYMid slice"
    role="img"
    aria-label="A trace of the jar's latest calls"
  >
    for hertz in [600, 1200, 2400] { <Rule y={y_of(F64(hertz))} label="{hertz} Hz"/> }
    <Rule y={breath_y} label="air"/>
    if exhibit.paper.length == 0 {
      <text class="blank" x="-20" y="38">"Rock the jar, and its song is traced here."</text>
    }
    <g id="roll" transform="translate({@origin - exhibit.paper.length})">
      for sheet in exhibit.paper.sheets {
        <g transform="translate({sheet.start - @origin})"><Traces sheet={sheet}/></g>
      }
      for name in exhibit.paper.names {
        <text class="name" x={name.column - @origin} y="13">{recipes.title(name.call)}</text>
      }
    </g>
  </svg>
}

view Rule(y: F64, label: Str) {
  <path class="rule" d="M {-visible_columns} {y} H 0"/>
  <text class="scale" x="5" y={y + 3.5}>{label}</text>
}

view Traces(sheet: Sheet) {
  live voices = sheet.columns.map(column => column.voice)

  <path class="air" d={path_of(@voices, air_bar)}/>
  <path class="bubbles" d={path_of(@voices, bubble_bar)}/>
  <path class="second" d={note_path(sheet.columns.map(column => column.second_voice))}/>
  <path class="first" d={note_path(@voices)}/>
}

// An octave is 24 units high.
fn y_of(pitch: F64) -> F64 { 48.0 - 24.0 * (pitch / 1200.0).log2() }

// A louder note is thicker. Each bar reaches back to the pitch before, so that a slide has no gaps.
fn note_path(voices: [Voice]) -> Text {
  var path = "", last_y: F64? = none
  for x, voice in voices {
    :whistling(pitch, loudness) = voice else {
      last_y = none
      continue
    }

    y = y_of(pitch)
    reach = 0.5 + 1.7 * loudness
    path.add(bar(x, min(y, last_y else y) - reach, max(y, last_y else y) + reach))
    last_y = y
  }

  path
}

fn path_of(voices: [Voice], bar_for: fn(Int, Voice) -> Text) -> Text {
  var path = ""
  for x, voice in voices { path.add(bar_for(x, voice)) }
  path
}

// Air that's drawn in hangs below the line, and air that hisses out stands above it.
fn air_bar(x: Int, voice: Voice) -> Text {
  match voice {
    :inhaling(strength) => bar(x, breath_y, breath_y + 12.0 * strength)
    :hissing(strength) => bar(x, breath_y - 12.0 * strength, breath_y)
    :silent | :whistling(_, _) | :bubbling(_) => ""
  }
}

// A bar with no height is drawn as a dot, since these have round ends.
fn bubble_bar(x: Int, voice: Voice) -> Text {
  :bubbling(strength) = voice else return ""
  y = breath_y - 3.0 - (8.0 + 40.0 * strength) * F64(x * 7 % 11) / 11.0
  if x % 4 == 0 { bar(x, y, y) } else { "" }
}

fn bar(x: Int, top: F64, bottom: F64) -> Text { "M{x} {svg.number(top)}V{svg.number(bottom)}" }
