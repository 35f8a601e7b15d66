.part-card { padding: 0.75rem 1rem; border: 1px solid #ffffff22; border-radius: 12px; background: #071923 }
.part-card h3 { color: inherit; font-size: 1rem }
.part-card p { font-size: 0.9rem }
