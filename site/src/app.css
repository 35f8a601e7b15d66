.page { max-width: 82rem; margin: 0 auto; padding: 0 clamp(0.75rem, 2vw, 1.5rem) 2rem }

.masthead {
  display: flex;
  flex-wrap: wrap;
  align-items: center;
  gap: 0.25rem clamp(0.5rem, 3vw, 2rem);
  padding: 0.75rem 0;
}

h1 { display: flex; align-items: center; gap: 0.5rem; font-size: 1.2rem }
h1 :global(svg) { width: 1.6rem; height: 1.6rem; color: var(--primary-text) }

.screens { margin: 0; border: none; box-shadow: none }
.screen { margin: 0; padding: 0 }

.mastery { display: flex; align-items: center; gap: 0.6rem; margin: 0 0 0 auto; font-size: 0.85rem }
.mastery progress { width: clamp(2rem, 9vw, 8rem) }

.alert { margin-bottom: 1rem }

/* This leaves room for the readout, which is fixed to the bottom of a narrow screen. */
@media (max-width: 60rem) {
  .page { padding-bottom: 7rem }
}
