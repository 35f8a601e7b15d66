.instructions {
  display: grid;
  grid-template-columns: repeat(auto-fit, minmax(13rem, 1fr));
  gap: 0.75rem 1.5rem;
  font-size: 0.9rem;
}

.instructions b { display: block; color: var(--primary-text) }

.part { display: flex; align-items: center; gap: 0.5rem; font-weight: 700; white-space: nowrap }
.part:hover { color: var(--primary-text) }
