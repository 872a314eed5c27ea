section { display: grid; align-content: start; gap: 0.3rem }

.track { position: relative; height: 0.9rem; margin-top: 0.4rem; border-radius: 0.2rem; background: linear-gradient(var(--faded) 0 0) center / 1px 100% no-repeat var(--rule) }
.flow-bar { position: absolute; height: 100%; background: var(--faded) }
.flow-bar.singing { background: var(--gold) }
.flow-bar.flooded { background: var(--water) }
.threshold { position: absolute; top: -0.25rem; bottom: -0.25rem; width: 2px; background: var(--cream) }

.ends { display: flex; justify-content: space-between; color: var(--faded); font-size: 0.75rem }
.condition { margin: 0; font-size: 0.85rem }
