.past-case { width: 52rem; max-width: calc(100vw - 1rem); background: var(--paper) }
