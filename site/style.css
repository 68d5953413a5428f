@import "stet/look";

@palette { color: #f28a24; gray: warm }

:root {
  --font-heading: "Iowan Old Style", "Palatino Linotype", Georgia, serif;
  --gold: #ffe2a0;
  --frost: #8fd0ff;
}

html, body { background: #120b08 }

.bakery {
  /* The oven is as wide as it can be while its controls still fit in the window. */
  --oven-width: max(40rem, (100dvh - 14rem) * 1.5);
  --transport-height: 3.5rem;
  max-width: calc(var(--oven-width) + 23rem);
  background: none;
  margin: auto;
  padding: 0.9rem 1.25rem;
}

.bakery > header { display: flex; flex-wrap: wrap; gap: 0.5rem 1rem; align-items: center; justify-content: space-between; margin-bottom: 0.75rem }
h1 { margin: 0; color: var(--gold); font-size: clamp(1.3rem, 5vw, 1.75rem); text-shadow: 0 0 1.5rem #f2601a99 }
hgroup p { margin: 0 }
.refusal strong { margin-inline-end: 0.75rem; padding: 0.15rem 0.5rem; border-radius: 0.35rem; background: var(--frost); color: #120b08 }

main { display: grid; grid-template-columns: minmax(0, 1fr) 19rem; gap: 1.5rem; align-items: start }
.oven { display: grid; grid-template-columns: minmax(0, 1fr); gap: 0.75rem }

#floor {
  width: 100%;
  /* However short the window is, the whole floor can be seen while the timeline is dragged. */
  max-width: calc((100svh - var(--transport-height)) * 1.5);
  height: auto;
  justify-self: center;
  aspect-ratio: 3 / 2;
  border-radius: 0.75rem;
  background: radial-gradient(ellipse, transparent 35%, #080403cc), url(./bricks.svg) 0 0 / 50% 50%;
  box-shadow: 0 0 0 2px #43281a, 0 0 3rem #f2601a1a;
  cursor: crosshair;
  touch-action: none;
  user-select: none;
}

.visiting #floor { cursor: auto; touch-action: auto }

.transport { display: flex; flex-wrap: wrap; gap: 0.5rem; align-items: center }
.transport .primary { min-width: 8.25rem }
.timeline { position: relative; display: flex; flex: 1 }
.timeline input { width: 100% }
.clock { margin-inline-start: auto; min-width: 8rem; color: var(--muted-foreground); font-variant-numeric: tabular-nums; text-align: end }

/* The marks are inset by half of the slider's thumb, so that they line up with its middle. */
.marks { position: absolute; inset: -0.5rem 0.5rem auto }
.marks span { position: absolute; width: 0.5rem; height: 0.5rem; background: var(--gold); translate: -50%; rotate: 45deg }
.marks .astray { background: var(--frost) }

.summary { color: var(--gold); font: 1.2rem var(--font-heading) }
.spots { display: grid; gap: 0.4rem; margin: 0; padding-inline-start: 1.4rem }
.spots ::marker { font-weight: bold }
.spots .astray { color: var(--frost) }

/* A name shows just as it was typed, however long its words are. */
.name, dialog.confirm { white-space: pre-wrap; overflow-wrap: anywhere }

/* The name's box stays open under a question, to keep its text and its focus, but isn't seen. */
.bakery:has(dialog.confirm[open]) dialog.naming { visibility: hidden }

.shelf > header { justify-content: space-between; margin: 0 }
.shelf h2 { margin: 0 }
.shelf ul { display: grid; gap: 1rem; margin: 0; padding: 0; list-style: none }
.shelf li { display: grid; grid-template-columns: 5.25rem minmax(0, 1fr); gap: 0.5rem 0.75rem; align-items: center }
.shelf li .row { grid-column: 1 / -1; gap: 0.3rem }
.thumbnail { border-radius: 0.35rem; background: #24140d; fill: none; stroke: hsl(38 95% 64%); stroke-linecap: round }
.thumbnail path { vector-effect: non-scaling-stroke }

@media (max-width: 60rem) {
  .bakery { padding: 0.75rem }
  main { grid-template-columns: minmax(0, 1fr) }
}

@media (max-width: 40rem) {
  .bakery { --transport-height: 7.5rem }
  .timeline { order: 1; flex-basis: 100%; margin-top: 0.5rem }
}

/* A visit in a short window has its name and buttons beside the floor, and not above it. */
@media (orientation: landscape) and (max-width: 60rem), (orientation: landscape) and (max-height: 36rem) {
  .visiting { display: grid; grid-template: auto 1fr / minmax(0, 1fr) min(19rem, 35%); column-gap: 1.5rem; align-items: start }
  .visiting main { display: contents }
  .visiting .oven { grid-area: 1 / 1 / span 2 }
  .visiting #floor { max-width: calc((100svh - var(--transport-height) - 1.5rem) * 1.5) }
}
