section { display: grid; gap: 0.5rem }
header { display: flex; align-items: center; justify-content: space-between; gap: 0.5rem }

.in-spout { --tint: var(--water) }
.in-tube { --tint: var(--cream) }
.in-bird { --tint: var(--foam) }
.in-spill { --tint: var(--clay) }
.total { --tint: var(--faded) }

.bar { display: flex; height: 0.5rem; overflow: hidden; border-radius: 1rem; background: var(--rule) }
.bar div { background: var(--tint) }

/* The figures are set out as a sum. */
.sum { display: grid; grid-template-columns: repeat(4, 1fr) 1.5fr; gap: 0; margin: 0; text-align: center }
.sum div { position: relative }
.sum div + div::before { content: "+"; position: absolute; bottom: 0.1rem; left: -0.3rem; color: var(--faded) }
.sum div.total::before { content: "=" }
dt { color: var(--tint); font-size: 0.75rem }
dd { margin: 0; font-size: 1.1rem; font-variant-numeric: tabular-nums; white-space: nowrap }
