.stage { display: block; width: 100%; overflow: visible; cursor: grab; touch-action: none; user-select: none; outline: none }
.stage.held { cursor: grabbing }

.stand { fill: var(--stone) }
.inlay { fill: none; stroke: var(--gold); stroke-opacity: 0.55; stroke-width: 1 }
.pin { fill: var(--gold); stroke: var(--soot); stroke-width: 1.5 }
.basin { fill: var(--stone) }
.spill { fill: var(--water) }

.grit { stroke: var(--cream); stroke-opacity: 0.5; stroke-width: 0.9; stroke-linecap: round }
.grit.dark { stroke: var(--slip) }
