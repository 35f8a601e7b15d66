.instructions {
  display: grid;
  grid-template-columns: repeat(auto-fit, minmax(13rem, 1fr));
  gap: 0.75rem 1.5rem;
  font-size: 0.9rem;
}

.instructions b { display: block; color: var(--primary-text) }

.part { display: flex; align-items: center; gap: 0.5rem; font-weight: 700; white-space: nowrap }
.part:hover { color: var(--primary-text) }

.signs { display: flex; flex-wrap: wrap; gap: 0.25rem; padding: 0.25rem 0; font-size: 0.8rem }
.signs li { padding: 0.15rem 0.5rem; border-radius: 6px; background: var(--secondary) }
.signs b { color: var(--destructive) }
