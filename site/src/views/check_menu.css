.notes { display: grid; flex-grow: 1 }
.notes > span { grid-area: 1 / 1 }
.notes > :not(.shown) { visibility: hidden }

.methods { display: grid; grid-template-columns: repeat(3, minmax(0, 1fr)); gap: 0.75rem }
.method { display: grid; gap: 0.3rem; align-content: start }
.method h3 { display: flex; grid-column: 1 / -1; align-items: center; gap: 0.4rem }

.check {
  display: flex;
  flex-wrap: wrap;
  align-items: center;
  justify-content: space-between;
  gap: 0 0.4rem;
  min-height: 2.25rem;
  padding: 0.25rem 0.6rem;
  border: 1px solid var(--border);
  border-radius: 8px;
  background: var(--card);
  box-shadow: 0 1px 0 var(--border);
  font-size: 0.875rem;
  text-align: start;
}

/* Its two lines fit where one did, so that no check moves when a technician is booked. */
.check.beyond {
  align-content: center;
  padding-block: 0;
  border-style: dashed;
  background: none;
  box-shadow: none;
  color: var(--muted-foreground);
  line-height: 1.1;
  cursor: not-allowed;
}

.beyond .sign { padding-block: 0 }

.beyond small {
  display: flex;
  flex-basis: 100%;
  align-items: center;
  gap: 0.2rem;
  margin-top: 0.1rem;
  font-size: 0.7rem;
  white-space: nowrap;
}

.check.snagged { border-style: solid; border-color: var(--destructive) }
.snagged small { color: var(--destructive); font-weight: 700 }

.check.considered { border-color: var(--ring); background: var(--selected) }

.check.made {
  border-color: transparent;
  background: var(--secondary);
  box-shadow: none;
  color: var(--muted-foreground);
  cursor: default;
}

.reading { color: var(--success); font-size: 0.8rem }
.reading.abnormal { color: var(--destructive) }

.sign {
  padding: 0.05rem 0.4rem;
  border-radius: 1rem;
  background: var(--suspect-fill);
  box-shadow: 0 0 0 1px var(--suspect-edge);
  font-size: 0.78rem;
}

@media (max-width: 40rem) {
  .methods { grid-template-columns: minmax(0, 1fr) }
  .method { grid-template-columns: repeat(2, minmax(0, 1fr)) }
  .check { min-height: 2.9rem; line-height: 1.25 }
  .check.beyond { padding-block: 0.2rem }
}

@media (max-width: 23rem) {
  .beyond small :global(svg) { display: none }
}
