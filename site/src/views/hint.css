/* A hint may scroll its button into view, and the margin brings the light bulb with it. */
.advisable { position: relative; scroll-margin: 0.5rem }

/* It lies over its control, and takes no room, so that nothing moves when it appears. */
.coach-mark {
  position: absolute;
  inset: -2px;
  z-index: 1;
  border: 2px solid var(--primary-text);
  border-radius: 9px;
  pointer-events: none;
}

.coach-mark :global(svg) {
  position: absolute;
  inset: -0.4rem -0.4rem auto auto;
  box-sizing: border-box;
  width: 1.3rem;
  height: 1.3rem;
  padding: 0.2rem;
  border-radius: 50%;
  background: var(--primary);
  color: var(--primary-foreground);
}
