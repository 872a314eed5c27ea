section { display: grid; align-content: start; gap: 0.3rem }

svg { width: 100%; height: 1.4rem }
.track { fill: var(--rule) }
.zero, .flow-bar { fill: var(--faded) }
.flow-bar.singing { fill: var(--gold) }
.flow-bar.flooded { fill: var(--water) }
.threshold { fill: var(--cream) }

.ends { display: flex; justify-content: space-between; color: var(--faded); font-size: 0.75rem }
.condition { margin: 0; font-size: 0.85rem }
