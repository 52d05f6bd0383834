.story {
  padding: 1.5rem 1.5rem 1.25rem 0.75rem;
  border: 1px solid var(--rule);
  border-radius: 12px;
  background: var(--paper);
  box-shadow: 0 1px 3px #0000000d;
}

/* The fields look like writing on the page until they're pointed at. */
input, textarea {
  width: 100%;
  min-height: 0;
  padding: 0.15rem 0.4rem;
  border-color: transparent;
  background: none;
  box-shadow: none;
  resize: none;

  &:hover { border-color: var(--rule) }
}

header {
  display: grid;
  margin: 0 0 1rem 2rem;

  label {
    display: flex;
    align-items: baseline;
    gap: 0;
    padding-left: 0.45rem;
    color: var(--muted-foreground);
    font-size: 0.85rem;
    font-weight: 400;
  }

  span { flex: 0 0 3.4rem }
}

.title {
  height: auto;
  font: 700 1.9rem / 1.25 var(--font-story);
}

.lines { margin: 0; padding: 0; list-style: none; outline: none }

.line {
  position: relative;
  contain-intrinsic-size: auto 8rem;
  display: grid;
  grid-template-columns: 2rem minmax(0, 1fr) auto;
  margin: 0;
  padding: 0.8rem 0;
  border-top: 1px solid var(--rule);

  > :global(*) { grid-column: 2 / -1 }
}

/* A long story's lines aren't laid out or painted until they're near the window. */
.long > .line:not(:focus-within) { content-visibility: auto }

.line > .line-number {
  grid-column: 1;
  padding: 0.55rem 0.5rem 0 0;
  color: var(--muted-foreground);
  font-size: 0.8rem;
  text-align: end;
}

.line > .sentence {
  grid-column: 2;
  font: 700 1.3rem / 1.4 var(--font-story);

  &::placeholder { font-weight: 400 }
}

.line > .more { grid-area: 1 / 3; align-self: start; color: var(--muted-foreground) }

/* The keys sit on the rule above the line, so nothing moves when they appear. */
.line > .keys { position: absolute; inset: -0.95rem 2.5rem auto auto }
.line:not(:focus-within) > .keys { display: none }

.translation { font: italic 1.1rem / 1.4 var(--font-story) }

.add-line { margin-left: 1.7rem }

@media (width < 40rem) {
  .story { padding: 1rem 0.5rem 1rem 0 }
  .title { font-size: 1.5rem }
}
