.hollow { fill: var(--hollow) }
.coil { fill: none; stroke: #000; stroke-opacity: 0.16; stroke-width: 0.8 }
.water { fill: var(--water) }
.surface { fill: var(--foam) }

.whistle { color: var(--hollow) }
.whistle.flooded { color: var(--water) }
.shell { fill: var(--slip) }
.cavity { fill: currentColor }
.throat { fill: none; stroke: currentColor; stroke-width: 5; stroke-linecap: round }
