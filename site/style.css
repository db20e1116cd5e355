@import "stet/look";
@palette { color: #8a4b24; gray: warm }

:root {
  --paper: #f7efdc;
  --ink: #33281a;
  --faded-ink: #6b5a42;
  --rule: #dccfb0;
  --edge: 0.75rem;
  --tools-width: 9.75rem; /* What the column of tools needs, with room on both sides. */
  --font-sans: "Iowan Old Style", "Palatino Linotype", Palatino, Georgia, "Liberation Serif", serif;
  --font-heading: var(--font-sans);
  --font-size: 15px;
}

html, body { height: 100%; overflow: hidden; background: #24351f; }
main { position: fixed; inset: 0; color: var(--ink); background: none; }

/* Everything that lies over the map is a sheet of paper. */
.sheet {
  position: absolute;
  border-radius: 0.5rem;
  background: var(--paper);
  box-shadow: 0 2px 12px rgb(20 24 8 / 0.45);
}

.sheet button.ghost[aria-pressed="true"] { color: var(--paper); background: var(--primary); }
.segmented { background: var(--rule); }
.no-gpu { top: 45%; left: 50%; translate: -50%; padding: 1rem 1.5rem; }

/* The map */
.map, canvas { position: absolute; inset: 0; width: 100%; height: 100%; overflow: hidden; }
canvas { touch-action: none; outline-offset: -3px; }

.signpost {
  position: absolute;
  translate: -50% -100%;
  font-size: 1.15rem;
  font-style: italic;
  font-weight: 600;
  letter-spacing: 0.04em;
  text-align: center;
  color: #fffaea;
  text-shadow: 0 0 2px #1d1608, 0 1px 3px #1d1608, 0 0 8px #1d1608;
  pointer-events: none;
  user-select: none;
}

.signpost small { display: block; font-size: 0.85rem; font-weight: 400; white-space: nowrap; }

/* The title and the date */
.cartouche { top: var(--edge); left: var(--edge); min-width: 15.5rem; padding: 0.6rem 0.9rem; }
.cartouche h1 { font-size: 1rem; font-style: italic; font-weight: 400; letter-spacing: 0.02em; }
.cartouche p { margin: 0; font-variant-numeric: lining-nums tabular-nums; }
.year { font-size: 2rem; font-weight: 600; line-height: 1.1; }
.year small { font-size: 0.9rem; color: var(--faded-ink); }
.summary { font-size: 0.85rem; color: var(--faded-ink); }

/* The pace, the year and the light */
.timeline {
  bottom: var(--edge);
  left: 50%;
  translate: -50%;
  display: flex;
  align-items: center;
  gap: 0.4rem;
  width: min(50rem, 100% - 2 * var(--tools-width));
  padding: 0.4rem;
}

.timeline input { flex: 1; min-width: 2rem; margin-inline: 0.4rem; }

/* The tools */
.toolbox {
  top: 7.75rem;
  left: var(--edge);
  display: grid;
  max-height: calc(100% - 7.75rem - var(--edge));
  padding: 0.3rem;
  overflow: auto;
  scrollbar-width: thin;
}

.toolbox button { justify-content: start; }
.toolbox :is(.tool-loam, .tool-hill, .undo) { margin-top: 0.45rem; }
.tool-loam svg { fill: #8a7c48; }
.tool-clay svg { fill: #b8603f; }
.tool-sand svg { fill: #e6cf98; }

.hint, .keys {
  position: absolute;
  bottom: 4.1rem;
  left: 50%;
  translate: -50%;
  width: max-content;
  max-width: calc(100% - 2 * var(--tools-width));
  margin: 0;
  padding: 0.15rem 0.8rem;
  border-radius: 1rem;
  font-style: italic;
  text-align: center;
  color: var(--paper);
  background: rgb(30 26 12 / 0.72);
  pointer-events: none;
}

.reach, .site, .aim {
  position: absolute;
  translate: -50% -50%;
  aspect-ratio: 1;
  border: 1.5px solid #fffaea;
  border-radius: 50%;
  box-shadow: 0 0 3px #1d1608;
  pointer-events: none;
}

/* These are only for someone who's using the keyboard on the map. */
.aim { width: 14px; border-width: 2.5px; box-shadow: 0 0 0 1.5px #1d1608; }
.keys { bottom: 6rem; }
canvas:not(:focus-visible) ~ :is(.site, .aim, .keys) { display: none; }

.toasts { --toasts-inset: var(--edge) var(--edge) auto auto; }

/* A field's descent */
.descent {
  top: var(--edge);
  right: var(--edge);
  display: flex;
  flex-direction: column;
  width: 22.5rem;
  max-height: calc(100% - 7.5rem);
  padding-top: 0.6rem;
  overflow: hidden;
  font-variant-numeric: lining-nums;
}

.descent header { display: flex; justify-content: space-between; padding: 0 0.4rem 0.1rem 0.9rem; }
.descent h2 { font-size: 1.25rem; }
.story { display: flex; flex-direction: column; min-height: 0; }
.descent p { margin: 0 0.9rem; font-size: 0.9rem; color: var(--faded-ink); }
.exchange { flex: none; align-self: start; margin: 0.4rem 0.9rem 0; border: 1px solid var(--rule); }

/* A browser scrolls by whole pixels, so the steps have one to spare. */
.descent ol { margin: 0.6rem 0 0; padding: 0 0 1px; overflow-y: auto; list-style: none; border-top: 1px solid var(--rule); }
.descent li { margin: 0; scroll-margin-block: 1px; }
.descent .later { opacity: 0.5; }
.descent small { display: block; font-style: italic; color: var(--faded-ink); }

.descent li button {
  display: grid;
  grid-template-columns: 3.5rem 2.2rem 1fr;
  align-items: baseline;
  gap: 0.5rem;
  width: 100%;
  padding: 0 0.9rem;
  border-radius: 0;
  font-size: 0.9rem;
  text-align: start;
}

.descent li button:is(:hover, [aria-current="true"]) { background: #ecdfbf; }
.when { padding-block: 0.12rem; font-weight: 600; text-align: end; }
.ribbon { position: relative; align-self: stretch; }
.bar { position: absolute; inset-block: 0; border-inline: 1px solid #6b5a42; background: #d9a93e; }
.bar.parted { top: 35%; border-radius: 0.4rem 0.4rem 0 0; border-top: 1px solid #6b5a42; background: #a9b970; }

/* The steps make way for the map, while the other field of an exchange is being chosen. */
.descent.choosing { padding-bottom: 0.6rem; }
.descent.choosing ol { display: none; }

/* Buttons are taller for a finger. On a small tablet, the tools give a little of that back. */
@media (pointer: coarse) and (width > 56rem) and (36rem < height < 41rem) {
  .toolbox { bottom: var(--edge); }
  .toolbox button { height: auto; min-height: 0; padding-block: 0; }
}

/* On a narrow or a short screen, the tools go in a row that scrolls. */
@media (max-width: 56rem), (max-height: 36rem) {
  :root { --edge: 0.5rem; }
  .cartouche { min-width: 0; max-width: calc(100% - 24rem); padding: 0.4rem 0.7rem; }
  .year { font-size: 1.5rem; }
  .timeline { width: calc(100% - 2 * var(--edge)); gap: 0.1rem; }
  .toolbox { top: auto; bottom: 3.9rem; display: flex; max-width: calc(100% - 2 * var(--edge)); }
  .toolbox button { flex: none; flex-direction: column; gap: 0; height: auto; padding: 0.2rem 0.28rem; font-size: 0.74rem; }
  .toolbox :is(.tool-loam, .tool-hill, .undo) { margin-top: 0; }
  .hint, .keys { max-width: calc(100% - 2 * var(--edge)); }
  .hint { bottom: 7.6rem; font-size: 0.85rem; }
  .keys { bottom: 11.5rem; font-size: 0.85rem; }
  .map > div:last-child { display: none; }
  .descent { max-height: calc(100% - 8.3rem); }
  .descent.choosing { max-height: calc(100% - 11.2rem); }
}

/* On a narrow screen the descent lies along the bottom, unless that's a phone held sideways. */
@media (max-width: 42rem) and (min-height: 30rem), (width < 35.5rem) {
  .cartouche { max-width: calc(100% - 2 * var(--edge)); }
  .toolbox button { padding-inline: 0.16rem; }
  .descent { inset: auto var(--edge) 7.5rem; width: auto; max-height: max(36%, 14rem); }
  .descent.choosing { bottom: 10.6rem; }
}

@media (width < 24rem) {
  .descent li button { grid-template-columns: 2rem 2.2rem 1fr; }
}

/* Where they'd leave too little room for the steps, the areas and Exchange scroll with them. */
@media (height < 30rem), (max-width: 42rem) and (height < 50rem), (width < 24rem) {
  .story { overflow-y: auto; }
  .descent ol { flex: none; overflow-y: visible; }
}
