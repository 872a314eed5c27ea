section { display: grid; gap: 0.4rem }

.slider { display: grid; grid-template-columns: auto 1fr; align-items: baseline; font-size: 0.9rem }
.slider input { grid-column: 1 / -1 }
.reading { color: var(--faded); font-variant-numeric: tabular-nums; text-align: end }
