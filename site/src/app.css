.page { max-width: 82rem; margin: 0 auto; padding: 0 clamp(0.75rem, 2vw, 1.5rem) 2rem }

.masthead {
  display: flex;
  flex-wrap: wrap;
  align-items: center;
  gap: 0.25rem 2rem;
  padding: 0.75rem 0;
}

h1 { display: flex; align-items: center; gap: 0.5rem; font-size: 1.2rem }
h1 :global(svg) { width: 1.6rem; height: 1.6rem; color: var(--primary-text) }

.alert { margin-bottom: 1rem }

/* This leaves room for the readout, which is fixed to the bottom of a narrow screen. */
@media (max-width: 60rem) {
  .page { padding-bottom: 7rem }
}
