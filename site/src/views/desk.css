.desk {
  display: grid;
  grid-template-columns: minmax(20rem, 1fr) minmax(0, 1.9fr);
  gap: 1rem;
  align-items: start;
}

.bench {
  --muted-foreground: #9dc0d4;
  position: sticky;
  top: 1rem;
  display: grid;
  gap: 0.75rem;
  padding: 1rem;
  border-radius: 14px;
  background:
    linear-gradient(#ffffff08 1px, transparent 1px) 0 0 / 20px 20px,
    linear-gradient(90deg, #ffffff08 1px, transparent 1px) 0 0 / 20px 20px,
    #0e2a3d;
  color: #eef7fb;
}

.bench :global(h2) { color: inherit; font: italic 1.45rem / 1.2 var(--font-quote) }

.paperwork { display: grid; grid-template-columns: minmax(0, 1fr); gap: 0.75rem }

.caller {
  display: grid;
  grid-template-columns: auto 1fr;
  align-items: center;
  gap: 0.4rem 0.6rem;
  outline: none;
  scroll-margin-top: 10rem;
}

.caller :is(#ability, #snag) { font-size: 0.9rem; line-height: 1.2 }
.caller #ability b { color: var(--suspect) }
.caller #snag b { color: var(--broken) }
.caller q { grid-column: 1 / -1; font: italic 1.45rem / 1.2 var(--font-quote); text-wrap: balance }

@media (max-width: 60rem) {
  .desk { grid-template-columns: minmax(0, 1fr) }
  .bench { position: static }
}
