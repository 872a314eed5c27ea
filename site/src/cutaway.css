.hollow { fill: var(--hollow) }
.coil { fill: none; stroke: #000; stroke-opacity: 0.16; stroke-width: 0.8 }
.water { fill: var(--water) }
.surface { fill: var(--foam) }

.whistles { color: var(--hollow) }
.whistles.flooded { color: var(--water) }
.cavity { fill: currentColor; stroke: var(--slip); stroke-width: 3; paint-order: stroke }
.throat { fill: none; stroke: currentColor; stroke-width: 5; stroke-linecap: round }
.cavity.singing { fill: #fff1c2 }
