/* A tile is always wide enough for a forecast, and a laptop shows 15 in three rows. */
.suspects {
  display: grid;
  grid-template-columns: repeat(auto-fill, minmax(9rem, 1fr));
  gap: 0.5rem;
}

.suspect {
  display: grid;
  grid-template-columns: auto minmax(0, 1fr);
  align-items: center;
  gap: 0 0.35rem;
  width: 100%;
  height: 100%;
  padding: 0.5rem 0.4rem;
  border: 1px solid var(--suspect-edge);
  border-radius: var(--radius);
  background: var(--suspect-fill);
  font-size: 0.875rem;
  line-height: 1.3;
  text-align: start;
  transition: background 0.4s, border-color 0.4s;
}

.suspect:hover { border-color: var(--foreground) }
.suspect[aria-pressed="true"] { border-color: var(--ring); box-shadow: 0 0 0 2px var(--ring) }
.suspect .part-number { grid-row: span 2 }
.suspect small { justify-self: start; color: var(--muted-foreground); font-size: 0.78rem }

.out .suspect { border: 1px dashed var(--border); background: none; color: var(--muted-foreground) }
.out b { font-weight: 400; text-decoration: line-through }
.out .part-number { background: var(--secondary); color: inherit }

.dispatch { display: flex; flex-wrap: wrap; align-items: center; gap: 0.5rem 1rem }
.dispatch p { flex: 1 1 16rem; font-size: 0.875rem; line-height: 1.25 }

/* A second line would move the checks just as one is being pressed. */
.forecast { color: var(--success); font-weight: 700; white-space: nowrap }
.forecast.abnormal { color: var(--destructive) }

.suspects > li { position: relative }

.cross-off {
  position: absolute;
  inset: 0 0 0 auto;
  display: grid;
  place-items: end center;
  width: 1.9rem;
  padding: 0 0 0.5rem;
  border-radius: 0 var(--radius) var(--radius) 0;
  color: var(--muted-foreground);
}

.cross-off:hover { background: #8882; color: var(--foreground) }

/* The look exempts a pressed button from forced colors, so all of ours have to be replaced here. */
@media (forced-colors: active) {
  .suspects .suspect[aria-pressed="true"] {
    border-color: Highlight;
    outline-color: CanvasText;
    background: Highlight;
    box-shadow: none;
    color: HighlightText;
    transition: none;
  }

  [aria-pressed="true"] :is(.part-number, small, .forecast, .forecast.abnormal) {
    background: none;
    color: inherit;
  }

  /* This button lies over its tile, so it has to suit the tile's color. */
  .suspects .cross-off { outline-color: CanvasText; background: none; color: ButtonText }
  .suspect[aria-pressed="true"] + .cross-off { forced-color-adjust: none; color: HighlightText }
}
