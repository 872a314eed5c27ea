svg { display: block; width: 100%; height: 6.5rem; border-radius: 0.5rem; background: #0e0a08 }

.rule { stroke: var(--rule); stroke-width: 0.8 }
.scale { fill: var(--faded); font-size: 10px }
.blank, .name { fill: var(--cream); font: italic 13px var(--font-heading); text-anchor: end }
.blank { fill: var(--faded); font-size: 15px }

.first, .second, .air { stroke-width: 1.3 }
.first { stroke: var(--gold) }
.second { stroke: #f08a5d }
.air { stroke: #7d6c5c }
.bubbles { stroke: var(--water); stroke-width: 3.5; stroke-linecap: round }
