.scroller { margin: 0; padding: 0; overflow-x: auto }

.route {
  --stop-width: 3.6rem;
  position: relative;
  isolation: isolate;
  display: grid;
  grid-template-columns: max-content repeat(var(--columns), minmax(var(--stop-width), 1fr));
  row-gap: 0.25rem;
  font-size: 0.85rem;
}

.stops, .lane { display: grid; grid-column: 1 / -1; grid-template-columns: subgrid }

.stops {
  align-items: end;
  padding-top: 0.25rem;
  color: var(--muted-foreground);
  font-size: 0.78rem;
  line-height: 1.25;
  text-align: center;
}

.stop b { display: block; color: var(--foreground) }
.visit b { font-size: 0.7rem }

.visit-band {
  position: absolute;
  inset: 0;
  z-index: -1;
  grid-column: var(--column) / span 1;
  border: 1px dashed var(--ring);
  border-radius: 8px;
  background: var(--selected);
}

.lane { --line: var(--suspect); --ink: #2a1d00 }
.lane.cause { --line: #c8372a; --ink: white; font-weight: 700 }
.lane.stopped { --line: var(--accent); --ink: var(--muted-foreground); color: var(--ink) }

.name { display: flex; align-items: center; gap: 0.4rem; padding-right: 0.5rem }
.name .part-number { background: var(--line); color: var(--ink) }

/* The line stops in the middle of its last column, under the marker. */
.track {
  display: grid;
  grid-column: span var(--length);
  grid-template-columns: subgrid;
  place-items: center;
  background: linear-gradient(var(--line) 0 0) left / calc(100% - 50% / var(--length)) 5px no-repeat;
}

.track b {
  grid-column: -2;
  padding: 0.1rem 0.35rem;
  border-radius: 1rem;
  background: var(--line);
  color: var(--ink);
  font-size: 0.7rem;
  white-space: nowrap;
}

@media (max-width: 40rem) {
  .name { gap: 0.25rem; max-width: 5.5rem; padding-right: 0.25rem; font-size: 0.72rem; line-height: 1.1 }

  /* A route of up to eight stops gets narrow columns, so that it needn't scroll sideways. */
  .short { --stop-width: 2.55rem }
  .short .stops { justify-items: center; font-size: 0.68rem }
  .short .stop { width: min-content }
  .short .lane:not(.stopped) .track { background-size: 100% 5px }
  .short .lane:not(.stopped) .track b, .short .finish { justify-self: end }

  /* If it has more than four, or a visit, they only fit with their names on end. */
  .crowded { --stop-width: 1.48rem }
  .crowded .stops { line-height: 1; text-align: start }

  .crowded :is(.stop, .finish) {
    width: auto;
    padding-inline: 0.25rem;
    white-space: nowrap;
    writing-mode: vertical-rl;
    rotate: 180deg;
  }
}

/* Forced colors would remove the lines, which are backgrounds. */
@media (forced-colors: active) {
  .track { --line: CanvasText; --ink: Canvas; forced-color-adjust: none }
  .cause .track { --line: Highlight; --ink: HighlightText }
  .stopped .track { --line: GrayText }
}
