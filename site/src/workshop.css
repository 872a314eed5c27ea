section { display: grid; gap: 0.4rem }
header { display: flex; align-items: center; justify-content: space-between; gap: 0.5rem }

/* It reaches into the gap above, since a laptop's screen has no height to spare. */
button { margin-block: -0.4rem -0.2rem }

.slider { display: grid; grid-template-columns: auto 1fr; align-items: baseline; font-size: 0.9rem }
.slider :global(input) { position: relative; grid-area: 2 / 1 / 3 / 3 }
.slider.asked > span { color: var(--foam) }

/* The rail lies under the slider, along the line that the middle of its thumb follows. */
.rail { position: relative; grid-area: 2 / 1 / 3 / 3; align-self: stretch; margin-inline: 0.5rem }
.mark { position: absolute; inset-block: 0; box-sizing: border-box; border: 2px solid var(--foam); border-radius: 0.3rem; background: #9be3de40 }

.reading { color: var(--faded); font-variant-numeric: tabular-nums; text-align: end }
