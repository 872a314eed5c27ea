// The names of the jar's parts. They point at a level jar, and so they fade when it's tilted.

pub view Labels(is_shown: Bool) {
  <g class="labels" class.shown={is_shown}>
    <path d="M -122 -160 H -91 M 0 -102 V -24 M 158 -180 H 146 L 118 -131 M 154 -76 H 124 L 90 -98"/>
    <text x="-126" y="-157" text-anchor="end">"Open spout"</text>
    <text x="0" y="-107" text-anchor="middle">"Tube"</text>
    <text x="162" y="-177">"Whistle"</text>
    <text x="158" y="-73">"Trapped air"</text>
  </g>
}
