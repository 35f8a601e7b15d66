.judgment {
  --tone: var(--destructive);
  gap: 0.5rem;
  padding: 1.25rem;
  border-color: color-mix(in srgb, var(--tone) 35%, transparent);
  outline: none;
  background: color-mix(in srgb, var(--tone) 7%, var(--card));
  scroll-margin-top: 5rem;
}

.verdict-proved { --tone: var(--success) }
.verdict-lucky { --tone: var(--warning) }
.judgment .eyebrow { color: var(--tone) }
.judgment h2 { font: 700 1.75rem / 1.15 var(--font-quote) }
.next { justify-self: start; margin-top: 0.5rem }
