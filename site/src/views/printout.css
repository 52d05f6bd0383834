.printout {
  /* Paper is white and its ink is dark, whatever the screen's colors are. */
  --foreground: #1c1917;
  --stem: transparent;
  --added: transparent;
  --stem-ink: #44403c;
  --added-ink: #44403c;
  --unknown: #1c1917;

  color: var(--foreground);
  font: 1.05rem / 1.35 var(--font-story);
  overflow-wrap: anywhere;
}

header { margin-bottom: 1.4rem; padding-bottom: 0.9rem; border-bottom: 1px solid #a8a29e }
h2 { margin: 0 0 0.4rem; font: 700 1.9rem / 1.2 var(--font-story) }
p { margin: 0 }
header p { color: #44403c; font-size: 1rem }

.printed-line {
  display: grid;
  grid-template-columns: 2.2rem minmax(0, 1fr);
  align-items: baseline;
  gap: 0.3rem 0;
  margin-bottom: 1.25rem;
  break-inside: avoid;
}

.count { color: #57534e; font-size: 0.85rem }

.printed-words { display: flex; flex-wrap: wrap; gap: 0.7rem 1.5rem }

.printed-word {
  display: grid;
  align-content: start;
  max-width: 100%;
  break-inside: avoid;

  & :global(.parts) { gap: 0.25rem 0.45rem }
  & :global(.part) { padding: 0; outline: none; background: none }
  & :global(.form) { font-size: 1rem }
  & :global(.meaning) { font-weight: 400 }
}

.typed { font-size: 1.2rem; font-weight: 700 }
sup { font-size: 0.7em; font-weight: 400; line-height: 0 }
.free { grid-column: 2; font-style: italic }

.key {
  display: block;
  margin: 1.5rem 0 0;
  padding-top: 0.8rem;
  border-top: 1px solid #a8a29e;
  font-size: 0.95rem;
  break-inside: avoid;

  div { display: grid; grid-template-columns: 5.5rem 1fr; align-items: baseline; gap: 0.5rem }
  dt { color: inherit; font: 0.78rem var(--font-sans) }
  dd { margin: 0 }
}
