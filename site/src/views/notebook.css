.steps > li {
  display: grid;
  grid-template-columns: minmax(0, 1fr) fit-content(45%) 6rem;
  align-items: center;
  gap: 0.5rem 1rem;
  padding: 0.6rem 0;
  border-top: 1px solid var(--border);
}

.steps > li:last-child { padding-bottom: 0 }
.steps h3 { font-size: 0.95rem }
.comment { color: var(--muted-foreground); font-size: 0.85rem }
.score { justify-self: end; font-weight: 700 }

.outcomes { display: flex; flex-wrap: wrap; gap: 0.25rem }

.outcome {
  display: grid;
  justify-items: center;
  padding: 0.3rem 0.3rem 0.1rem;
  border: 1px dashed var(--border);
  border-radius: 8px;
}

.outcome > div { display: flex; flex-wrap: wrap; justify-content: center; gap: 2px }
.outcome.seen { border: 1px solid var(--suspect-edge); background: var(--suspect-fill) }
.outcome:not(.seen) .part-number { background: var(--secondary); color: var(--muted-foreground) }

@media (max-width: 40rem) {
  .steps > li { grid-template-columns: minmax(0, 1fr) auto; align-items: start }
  .outcomes { grid-area: 2 / 1 / auto / -1 }
}
