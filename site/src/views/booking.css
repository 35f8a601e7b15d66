.booking { display: grid; width: 10rem; height: 1.75rem }
.booking > * { justify-content: center; height: auto; font-size: 0.8rem }
.booking .badge { font-weight: 700 }
.advised { background: var(--selected); box-shadow: 0 0 0 1px var(--ring) }

/* On a phone it gets a row of its own, away from "Where next?", since it can't be undone. */
@media (max-width: 40rem) {
  .booking { order: 2; width: 100%; height: 2.75rem; margin-top: 0.25rem }
  .booking > * { border-radius: 8px; font-size: 0.875rem }
}
