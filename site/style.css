@import "stet/look";

@palette { color: #0f6b8a }

:root {
  --radius: 10px;
  --font-quote: "Iowan Old Style", Georgia, "Liberation Serif", serif;
  --paper: light-dark(#f4f2ec, #0d1419);
  --broken: #ff7566;
  --proved: #7cc8ff;
  --mastered: #5fe09a;
  --suspect: #ffc247;
  --suspect-fill: light-dark(#fff8e6, #2a2312);
  --suspect-edge: light-dark(#ecc979, #6b5320);
  background: var(--paper);
  scrollbar-gutter: stable;
}

/* Whatever has the focus stays clear of the readout, on a screen where that's fixed. */
@media (max-width: 60rem) {
  :root { scroll-padding-bottom: 7rem }
}

body { background: none }
main :is(h2, h3, p), h1 { margin: 0 }

/* A panel is one sheet on the desk, with a heading and a note beside it. */
.panel {
  display: grid;
  grid-template-columns: minmax(0, 1fr);
  gap: 0.75rem;
  align-content: start;
  padding: 1rem;
  border: 1px solid var(--border);
  border-radius: 14px;
  background: var(--card);
}

.panel > header {
  display: flex;
  flex-wrap: wrap;
  align-items: center;
  gap: 0.25rem 0.75rem;
}

.panel > header h2 { font-size: 1.05rem }
.panel > header p { color: var(--muted-foreground); font-size: 0.875rem }

.eyebrow {
  color: var(--muted-foreground);
  font-size: 0.72rem;
  font-weight: 700;
  letter-spacing: 0.07em;
  text-transform: uppercase;
}

.bare-list { margin: 0; padding: 0; list-style: none }
.bare-list > li { margin: 0 }

.part-number {
  display: inline-grid;
  flex: none;
  place-items: center;
  width: 1.5rem;
  height: 1.5rem;
  border-radius: 50%;
  background: var(--suspect);
  color: #2a1d00;
  font-size: 0.75rem;
  font-weight: 700;
}

/* A note gets a line of its own, so that nothing moves under a finger when its words change. */
@media (max-width: 40rem) {
  .panel > header p { flex-basis: 100%; order: 1; font-size: 0.8rem }
}
