.readout {
  display: grid;
  grid-template-columns: 9rem 1fr;
  align-items: center;
  gap: 0.75rem;
  min-height: 5.5rem;
  padding: 0.6rem;
  border: 1px solid #ffffff22;
  border-radius: 12px;
  background: #071923;
  font-size: 0.875rem;
  line-height: 1.25;
}

.display {
  display: grid;
  align-content: center;
  align-self: stretch;
  padding: 0.4rem 0.6rem;
  border-radius: 7px;
  background: #bfe3c0;
  box-shadow: inset 0 2px 6px #0006;
  color: #12240f;
  font-family: ui-monospace, "DejaVu Sans Mono", monospace;
}

.display small { color: inherit; font-size: 0.7rem }
.display b { font-size: 1.4rem; animation: settle 0.5s }
.display.abnormal { background: #ffbfa8; color: #3a0f04 }
.idle .display { background: #8fa898 }

.remarks { display: grid; gap: 0.4rem }

.result {
  display: flex;
  flex-wrap: wrap;
  align-items: center;
  gap: 0.2rem 0.5rem;
  color: var(--muted-foreground);
  font-size: 0.8rem;
}

@keyframes settle { from { opacity: 0 } }

/* On a narrow screen the bench scrolls away, so the readout stays behind with the checks. */
@media (max-width: 60rem) {
  .readout { position: fixed; inset: auto 0 0; z-index: 2; border-radius: 12px 12px 0 0 }
}
