@import "stet/look";

@palette { color: #e9b25a; gray: warm }

:root {
  --font-heading: "Iowan Old Style", "Palatino Linotype", Palatino, Georgia, "Liberation Serif", serif;

  --night: #17110e;
  --rule: #3a2d25;
  --stone: #4a3d36;
  --soot: #2a130b;
  --hollow: #331a10;
  --slip: #9c3f1f;
  --clay: #dd9560;
  --cream: #f6e6c8;
  --faded: #bfab94;
  --gold: #f0bb5c;
  --water: #2fa5ad;
  --foam: #9be3de;
}

html, body { background: var(--night); color: var(--cream) }

h2 {
  margin: 0;
  color: var(--gold);
  font: 600 0.75rem / 1.4 var(--font-sans);
  letter-spacing: 0.12em;
  text-transform: uppercase;
}

input[type=range] { width: 100%; margin: 0 }

/* The button that a search's step names. */
button.asked { box-shadow: 0 0 0 2px var(--night), 0 0 0 4px var(--foam) }
