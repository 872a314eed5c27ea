section { display: grid; gap: 0.5rem }
header { display: flex; align-items: baseline; justify-content: space-between }
.score { margin: 0; color: var(--faded); font-size: 0.85rem }

ul { display: grid; grid-template-columns: repeat(auto-fill, minmax(min(19rem, 100%), 1fr)); gap: 0.3rem; margin: 0; padding: 0; list-style: none }
li { display: flex; gap: 0.3rem; margin: 0 }

button {
  display: flex;
  align-items: center;
  gap: 0.55rem;
  flex: 1;
  min-width: 0;
  padding: 0.35rem 0.55rem;
  border: 1px solid var(--rule);
  border-radius: 0.5rem;
  background: #ffffff06;
  text-align: start;
}

button:hover { background: #ffffff12 }
button[aria-pressed=true] { border-color: var(--gold); background: #f0bb5c1a }

.help { flex: 0 0 4rem; justify-content: center; padding-inline: 0.4rem; color: var(--foam); font-size: 0.78rem; line-height: 1.25; text-align: center; white-space: normal }
.help.sought { border-color: var(--foam); background: #9be3de22 }

.medal { display: grid; flex: none; place-items: center; width: 1.9rem; height: 1.9rem; border-radius: 50%; background: var(--rule); transition: background 0.4s }
.found .medal { background: var(--gold); color: var(--soot) }

.words { display: grid; grid-template-columns: 1fr auto; flex: 1; line-height: 1.3 }
strong { font: 500 1.05rem / 1.25 var(--font-heading) }
small { grid-column: 1 / -1; color: var(--faded); font-size: 0.8rem }
.tick { display: flex; align-items: center; gap: 0.2rem; color: var(--faded); font-size: 0.75rem }
.found .tick { color: var(--gold); font-weight: 600 }
