:global(html) {
  --potter-height: 4.25rem;

  /* stage.stet draws the picture 500 wide and 335 high. */
  --jar-width-per-height: 1.49;
  --jar-height-per-width: 0.67;

  /* The height of all else in the picture's column on a laptop: the header, the caption, the
     rocking controls, the instruments, and the space around them. */
  --rest-of-column: 19.75rem;

  /* The picture is as large as it can be while the controls under it stay on the screen. */
  --jar-width: max(30rem, (100dvh - var(--rest-of-column) - var(--potter-height)) * var(--jar-width-per-height));
}

main {
  /* A search scrolls to the rocking controls, and rocker.css leaves this much above them, so that
     the jar shows too. */
  --room-for-jar: 60vh;
  display: grid;
  grid-template:
    "header panel" auto
    "case panel" auto
    "desk panel" 1fr
    / minmax(0, 1fr) 23rem;
  gap: 0.6rem 2.5rem;
  max-width: 96rem;
  margin: auto;
  padding: 1.25rem 2rem;
  overflow-x: clip;
  background: none;
  color: inherit;
}

header { grid-area: header; display: flex; flex-wrap: wrap; align-items: center; justify-content: space-between }
h1 { margin: 0; font-size: 2.1rem; font-weight: 500; letter-spacing: 0; line-height: 1.15 }
header p { flex-basis: 100%; margin: 0.25rem 0 0; color: var(--faded); font-size: 0.92rem }

.case { position: relative; grid-area: case; justify-self: center; width: min(100%, var(--jar-width)) }
.caption { display: flex; align-items: center; justify-content: space-between; padding-inline: 2% }
.case > :global(.potter) { margin-top: 0.25rem }
.caption > * { margin: 0; color: var(--faded); font-size: 0.85rem; font-weight: 400 }

/* Under the figures, a stall's two lines are always kept free, so that nothing moves. */
.panel .stall { min-height: 2.5em; margin: 0; color: var(--gold); font-size: 0.8rem; line-height: 1.25 }
.caption > .stall { display: none }

/* The jar can't swing into this corner. The words shrink with the picture, so as to stay in it. */
.tap-for-sound {
  position: absolute;
  top: 0.3em;
  left: 0.5em;
  margin: 0;
  padding: 0.15em 0.6em;
  border-radius: 1em;
  background: var(--gold);
  color: var(--soot);
  font: 600 min(1rem, 3.4vw) / 1.4 var(--font-sans);
  pointer-events: none;
}

/* A mouse or a key starts the sound as it goes down, but a finger only as it lifts. */
@media not all and (any-pointer: coarse) {
  .tap-for-sound { display: none }
}

.desk { grid-area: desk; display: grid; align-content: start; gap: 0.7rem }
.instruments { display: grid; grid-template-columns: 14rem minmax(0, 1fr); gap: 0.8rem 1.5rem }
.panel { grid-area: panel; display: grid; align-content: start; gap: 1.25rem; padding-top: 0.5rem }

@media (max-width: 68rem) {
  main { grid-template-columns: minmax(0, 1fr) 20.5rem; column-gap: 1.5rem; padding-inline: 1.25rem }
  .instruments { grid-template-columns: minmax(0, 1fr) }
}

@media (max-width: 56rem) {
  main { display: flex; flex-direction: column; gap: 0.8rem; padding: 1rem }
  h1 { font-size: 1.7rem }
  .case { align-self: center }

  /* The controls that a step can name come first, where they fit on one screen with the jar. */
  .desk, .panel { display: contents }
  .instruments, .calls { order: 1 }
}

@media (max-width: 36rem) {
  :global(html) { --potter-height: 5.25rem }
}

/* On a tall screen, the jar has the whole width, and the rest grows to fill the room below it. */
@media (min-width: 56.01rem) and (max-aspect-ratio: 2 / 3) {
  :global(html) { font-size: min(2.2vw, 1.25vh) }
  main { grid-template: "header" "case" "desk" "panel" / minmax(0, 1fr); row-gap: 0.8rem }
  .case { width: 100% }
  .instruments { grid-template-columns: 15rem minmax(0, 1fr) }
  .panel { grid-template-columns: 1.1fr 1fr; column-gap: 1.5rem }
  .calls { grid-row: span 2 }
}

/* On an upright phone, the jar stays in view while the controls scroll under it. The case's clear
   borders carry its background out to the screen's edges. usher.stet has the same query. */
@media (max-width: 56rem) and (min-height: 40rem) and (orientation: portrait) {
  /* A control that's scrolled to stops below the case. Besides the picture and the potter's box,
     that takes 2rem for the caption, 0.65rem for the case's own spacing and 0.6rem for a gap. */
  :global(html) {
    --jar-height: calc(var(--jar-height-per-width) * min(100vw, var(--jar-width)));
    --rest-of-case: 3.25rem;
    scroll-padding-block: calc(var(--jar-height) + var(--rest-of-case) + var(--potter-height)) 0.5rem;
  }

  /* That padding already leaves room for the jar. */
  main { --room-for-jar: 0px }

  .case {
    position: sticky;
    top: 0;
    z-index: 1;
    box-sizing: border-box;
    width: calc(100% + 2rem);
    padding-bottom: 0.4rem;
    border-inline: max(0px, (100vw - var(--jar-width)) / 2) solid transparent;
    background: var(--night);
  }

  .case > :global(.potter) { margin-inline: 0.5rem }

  /* The reason for a stalled pour takes the hint's place, where its two lines are kept free. */
  .caption { gap: 0.5rem; height: 2rem; padding-inline: 1rem }
  .caption > label { flex: none }
  .caption > .stall { display: block; color: var(--gold); font-size: 0.8rem; line-height: 1.2 }
  .stall + .hint { display: none }

  /* The copy under the figures is left for a screen reader alone. */
  .panel .stall { position: absolute; width: 1px; height: 1px; min-height: 0; overflow: hidden; clip-path: inset(50%); white-space: nowrap }
}
