@import "stet/look";

@palette { color: #e9b44c }

:root {
  --font-heading: "Iowan Old Style", "Palatino Linotype", Palatino, Georgia, serif;
  --felt: #1d302e;
  --recess: #12201f;
  --chalk: #f2ecdd;
  --faint: #a9bdb7;
  --brass: #e9b44c;
  --good: #6fd6a4;
  color-scheme: dark;
  background: var(--felt);
}

body {
  min-height: 100dvh;
  background: radial-gradient(ellipse at 50% 25%, #2b4642, var(--felt) 75%) var(--felt);
  color: var(--chalk);
}

/* The sheets are as large as lets the whole bench fit in the window. */
.desk {
  --sheet: clamp(24rem, 100dvh - 9.5rem, 52rem);
  max-width: calc(2 * var(--sheet) + 4.5rem);
  margin-inline: auto;
  padding: 0 1.25rem 0.5rem;
}

.desk > header {
  display: flex;
  align-items: center;
  gap: 0.25rem;
  min-height: 3.5rem;
}

h1 {
  display: flex;
  align-items: center;
  gap: 0.5rem;
  margin: 0 auto 0 0;
  font-size: 1.5rem;
}

h1 svg { color: var(--brass) }

main {
  display: grid;
  grid-template: "card bench" auto "notes bench" 1fr / minmax(0, 1fr) minmax(0, 1fr);
  gap: 0.75rem 2rem;
}

main h2 {
  display: flex;
  flex-wrap: wrap;
  align-items: baseline;
  justify-content: space-between;
  margin: 0 0 0.4rem;
  font-family: var(--font-heading);
  font-size: 1.15rem;
  line-height: 1.5rem;
}

main h2 small {
  color: var(--faint);
  font: 0.85rem var(--font-sans);
}

#best { margin-inline: 0.75rem auto; color: var(--good) }
.phrase { white-space: nowrap }

.card-side { grid-area: card }
.bench-side { grid-area: bench; container-type: inline-size }

.notes {
  grid-area: notes;
  display: flex;
  flex-direction: column;
  gap: 0.6rem;
  padding: 0.85rem 1.1rem;
  border-radius: 10px;
  background: var(--recess);
}

.notes p { margin: 0 }
.notes.won { box-shadow: inset 0 0 0 1.5px var(--good) }
.notes.won #gap { color: var(--good) }
.tip { color: var(--faint) }
#status { font-size: 1rem; line-height: 1.4 }

.gauge {
  display: flex;
  align-items: center;
  gap: 0.25rem 0.9rem;
}

.gauge strong {
  min-width: 6rem;
  font: bold 1.25rem var(--font-heading);
}

.gauge span { color: var(--good); font-size: 0.8rem }
.gauge.stale :is(strong, .needle) { opacity: 0.6 }

.track {
  position: relative;
  flex: 1 0 4rem;
  height: 8px;
  border-radius: 4px;
  background: linear-gradient(to right, #b99a4a 20%, #a8442f);
}

.margin {
  height: 100%;
  border-radius: 4px 0 0 4px;
  background: var(--good);
}

.needle {
  position: absolute;
  inset-block: -6px;
  width: 4px;
  margin-left: -2px;
  border-radius: 2px;
  background: var(--chalk);
  box-shadow: 0 0 0 2px var(--recess);
  transition: left 0.9s ease-out;
}

/* A drawing is a stack of canvases, so that each can be repainted by itself. */
.layers { position: relative }

.layers canvas {
  position: absolute;
  inset: 0 0 auto;
  width: 100%;
  pointer-events: none;
}

.target {
  container-type: inline-size;
  aspect-ratio: 600 / 480;
  border-radius: 6px;
  box-shadow: 0 6px 20px rgb(0 0 0 / 0.35);
}

.cells {
  position: absolute;
  inset: 0;
  display: flex;
  flex-direction: column;
  margin: auto;
}

.cells div { display: flex; flex: 1 1 0 }

.cells button {
  flex: 1 1 0;
  min-width: 0;
  min-height: 0;
  border-radius: 0;
  cursor: pointer;
  touch-action: manipulation;
}

.cells button.plain:hover:enabled { background: rgb(60 130 160 / 0.12) }
.cells button:focus-visible { outline: 2px solid #1c6f96; outline-offset: 0 }

/* It scales with the card, and stays in the border below the cells, where there's never a burst. */
.stamp {
  position: absolute;
  right: 3cqw;
  bottom: 0.7cqw;
  display: flex;
  align-items: center;
  height: 6.6cqw;
  padding-inline: 0.6em;
  border: 0.7cqw double;
  border-radius: 1.2cqw;
  background: rgb(245 236 212 / 0.92);
  color: #17724c;
  font: bold 4.8cqw / 1 var(--font-heading);
  font-variant: small-caps;
  letter-spacing: 0.1em;
  rotate: -2deg;
  animation: stamp 0.3s 0.8s ease-in backwards;
}

@keyframes stamp {
  from { scale: 1.6; opacity: 0 }
}

#filings { transition: opacity 0.25s }
#filings.faint { opacity: 0.25 }

.bench {
  aspect-ratio: 1;
  outline: none; /* The chosen block's halo shows where the keys go. */
  cursor: pointer;
  touch-action: none;
  user-select: none;
  -webkit-tap-highlight-color: transparent;
}

.toolbar {
  display: flex;
  flex-wrap: wrap;
  gap: 0.4rem;
  margin-top: 0.6rem;
}

.toolbar button {
  flex: auto;
  min-height: 2.75rem;
  padding-inline: 0.5rem;
}

button:not(.primary, .ghost, .plain) {
  border-color: #4b6762;
  background: #2f4a46;
  color: var(--chalk);
}

button:not(.primary):hover:enabled { background: #3b5b56 }

dialog {
  border-color: #4b6762;
  background: var(--felt);
  color: var(--chalk);
}

dialog header {
  display: flex;
  align-items: center;
  justify-content: space-between;
}

dialog h2 { font: bold 1.35rem var(--font-heading) }

.deck, .help { width: min(46rem, 100vw - 1.5rem); max-width: none }

.thumbnails {
  display: grid;
  grid-template-columns: repeat(auto-fill, minmax(8.75rem, 1fr));
  gap: 0.25rem;
}

.thumbnail {
  display: flex;
  flex-direction: column;
  align-items: start;
  justify-content: start;
  gap: 0.1rem;
  padding: 0.4rem;
  border-radius: 8px;
}

.thumbnail[aria-current="true"] { box-shadow: inset 0 0 0 2px var(--brass) }
.thumbnail small { color: var(--faint) }
.thumbnail .matched { color: var(--good) }
.thumbnail .in-progress { color: var(--brass) }

@media (prefers-reduced-motion: reduce) {
  .stamp { animation: none }
  .needle { transition: none }
}

.miniature { width: 100%; aspect-ratio: 600 / 480 }

.examples {
  display: grid;
  grid-template-columns: 1fr 1fr;
  gap: 1rem;
}

.examples figure { margin: 0 }
.examples figcaption { color: var(--faint) }
.examples strong { color: var(--chalk) }

@container (width < 37.5rem) {
  .toolbar { flex-wrap: nowrap; gap: 0.3rem }

  .toolbar button {
    flex-direction: column;
    gap: 0.1rem;
    padding: 0.2rem 0.4rem;
    font-size: 0.75rem;
    white-space: normal;
  }
}

/* A phone, held either way. */
@media (width < 42rem), (height < 34rem) {
  .desk { padding-inline: 0.75rem }
  .desk > header { min-height: 3rem; gap: 0 }
  .desk > header button { padding-inline: 0.4rem; white-space: nowrap }
  h1 { font-size: 1.05rem }
  h1 svg { display: none }
  main h2 { margin-bottom: 0.15rem; font-size: 1rem }

  .notes { padding: 0.6rem 0.8rem; gap: 0.4rem }
  .notes .row { --gap: 0.4rem }
  .notes .tip { order: 1 }
  .gauge { flex-wrap: wrap; row-gap: 0.4rem }
  .gauge span { flex-basis: 100%; line-height: 1.2 }
  #status { font-size: 0.9rem }
}

/* Upright, the card is smaller, so that it stays in sight above the bench. */
@media (width < 42rem) and ((height >= 34rem) or (width < 35rem)) {
  main { position: relative; grid-template: "card" "bench" "notes" / minmax(0, 1fr); gap: 0.5rem }

  /* The title and the gauge go beside the card, so the title leaves the gauge room below it. */
  .card-side { display: grid; grid-template-columns: 1fr 70%; gap: 0.5rem }

  .card-side h2 {
    --gauge-height: 5.5rem;
    flex-direction: column;
    justify-content: start;
    margin-bottom: var(--gauge-height);
    line-height: 1.2;
  }

  #best { margin-inline: 0 }
  .gauge { position: absolute; grid-area: card; bottom: 0; left: 0; width: calc(30% - 0.75rem) }
  .gauge strong { min-width: 100%; font-size: 1.1rem; white-space: nowrap }

  /* The bench is square, and gets the height that's left by the header, the card, its own heading,
     the buttons and the longest message. */
  .bench {
    --height-of-the-rest: 29rem;
    max-width: max(16rem, 100svh - var(--height-of-the-rest));
    margin-inline: auto;
  }
}

/* On a short phone, the buttons go beside the bench. At 14rem, the smallest cells are 28px wide. */
@media (22rem <= width < 28rem) and (height < 45rem) {
  .bench-side {
    /* This is for the header, the card, the bench's heading and the longest message. */
    --height-of-the-rest: 24.75rem;
    --bench-width: max(14rem, 100svh - var(--height-of-the-rest));
    display: grid;
    grid-template-columns: minmax(0, var(--bench-width)) minmax(5.75rem, 1fr);
    column-gap: 0.4rem;
  }

  .bench-side h2 { grid-column: 1 / -1 }
  .bench { width: 100%; max-width: none }
  .toolbar { display: grid; grid-template-columns: 1fr 1fr; margin: 0 }
  .toolbar button { min-width: 0; padding-inline: 0; line-height: 1.2 }
  .toolbar button:last-child { grid-column: 1 / -1 }
  #status { line-height: 1.3 }
}

/* Sideways, the sheets take the window's height, and the header and notes go beside them. */
@media (height < 34rem) and (width >= 35rem) {
  .desk {
    /* The bench has its heading above it and the buttons below. The notes take the spare width. */
    --height-of-the-rest: 5.5rem;
    --width-of-the-rest: 14.5rem;
    --sheet: clamp(
      10rem, 100svh - var(--height-of-the-rest), (100vw - var(--width-of-the-rest)) / 2
    );
    display: grid;
    grid-template:
      "card bench header" auto
      "card bench notes" minmax(0, 1fr) / var(--sheet) var(--sheet) minmax(0, 22rem);
    justify-content: center;
    column-gap: 0.5rem;
    height: 100svh;
    max-width: none;
    padding: 0.35rem 0.5rem;
  }

  .desk > header { grid-area: header; flex-wrap: wrap; justify-content: space-between }
  h1 { flex-basis: 100%; font-size: 1rem; line-height: 1.5rem }

  main { display: contents }
  main h2 small { font-size: 0.75rem }

  /* The buttons run under the card too, which is shorter than the bench. */
  .toolbar { margin: 0.35rem 0 0 calc(-1 * var(--sheet) - 0.5rem) }

  .notes { overflow-y: auto }
  .notes .tip { font-size: 0.8rem; line-height: 1.3 }
  #status { line-height: 1.3 }
}
