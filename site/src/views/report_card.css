.figures {
  display: grid;
  grid-template-columns: repeat(auto-fit, minmax(max(7rem, 18%), 1fr));
  gap: 0.75rem;
  margin: 0;
  padding: 1rem;
  border: 1px solid var(--border);
  border-radius: 14px;
  background: var(--card);
}

.figures > div { display: grid; grid-template-columns: 1fr; align-content: space-between }
.figures dt { color: var(--muted-foreground); font-size: 0.8rem }
.figures dd { margin: 0; font-size: 1.6rem; font-weight: 700; line-height: 1.2 }

.habits { display: grid; grid-template-columns: repeat(auto-fit, minmax(16rem, 1fr)); gap: 0.75rem }

.standing { display: flex; flex-wrap: wrap; gap: 0.25rem 0.5rem }
.standing h3 { width: 8rem; font-size: 0.875rem; line-height: 1.5rem }
.standing ul { display: flex; flex: 1 1 16rem; flex-wrap: wrap; gap: 0.35rem }
.standing b { font-size: 0.8rem; font-weight: 400 }

.standing li {
  display: flex;
  align-items: center;
  gap: 0.35rem;
  padding-right: 0.6rem;
  border-radius: 1rem;
  background: var(--secondary);
}

.standing-mastered .part-number { background: var(--mastered) }
.standing-proved .part-number { background: var(--proved) }
.standing-misjudged .part-number { background: var(--broken) }
.standing-unseen .part-number { background: var(--accent); color: var(--muted-foreground) }
