.parts {
  display: inline-flex;
  flex-wrap: wrap;
  gap: 2px;
  max-width: 100%;
}

.part {
  display: grid;
  align-content: start;
  padding: 0.2rem 0.45rem 0.3rem;
  background: var(--stem);
  text-align: start;
  overflow-wrap: anywhere;
  break-inside: avoid;

  &:first-child { border-radius: 6px 0 0 6px }
  &:last-child { border-radius: 0 6px 6px 0 }
  &:only-child { border-radius: 6px }
}

.form {
  color: var(--foreground);
  font: 400 1.1rem / 1.35 var(--font-story);
}

.meaning {
  color: var(--stem-ink);
  font: 500 0.78rem / 1.3 var(--font-sans);
}

/* Any part but the stem. */
.added {
  background: var(--added);

  .meaning { color: var(--added-ink) }
}

.gap {
  background: color-mix(in srgb, var(--unknown) 7%, transparent);
  outline: 1.5px dashed var(--unknown);
  outline-offset: -1.5px;

  .meaning { color: var(--unknown); font-weight: 700 }
}
