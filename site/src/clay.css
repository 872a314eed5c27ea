.slip { fill: var(--slip); stroke: var(--slip); stroke-width: 4; stroke-linejoin: round }
.cut { fill: var(--clay) }

.handle { fill: none; stroke: var(--slip); stroke-width: 15 }
.handle.edge { stroke: var(--soot); stroke-width: 17 }
.handle.band { stroke: var(--cream); stroke-width: 7; stroke-dasharray: 11 5 }
.handle.dots { stroke: var(--soot); stroke-width: 3; stroke-dasharray: 0 16; stroke-dashoffset: -5.5; stroke-linecap: round }

.crest { fill: var(--slip); stroke: var(--cream); stroke-width: 1.2; stroke-linejoin: round }
.beak { fill: var(--gold); stroke: var(--slip); stroke-width: 1.5; stroke-linejoin: round }
.eye { fill: var(--cream); stroke: var(--slip); stroke-width: 1.5 }
.pupil { fill: var(--soot) }
