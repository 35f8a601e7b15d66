.coach { display: flex; align-items: center; gap: 0.75rem; padding: 0 1rem }
.coach label { flex: none; margin: 0; font-weight: 700 }
.coach p { color: var(--muted-foreground); font-size: 0.875rem; line-height: 1.3 }
