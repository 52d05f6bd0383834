.word-panel {
  display: grid;
  grid-template-columns: minmax(0, 1fr);
  gap: 0.6rem;
  outline: none;
}

header {
  display: flex;
  align-items: start;
}

h2 {
  flex: 1;
  margin: 0;
  font: 700 1.6rem / 1.2 var(--font-story);
  overflow-wrap: anywhere;
}

/* A wide screen has this button beside the story already. */
@media (width >= 56rem) {
  .next { display: none }
}

.advice { margin: 0; color: var(--muted-foreground); font-size: 0.9rem }

.by-hand { justify-self: start; font-size: 0.88rem }

.choice {
  position: relative;
  display: grid;
  grid-template-columns: 1.25rem minmax(0, 1fr);
  align-items: center;
  justify-items: start;
  gap: 0.2rem 0.7rem;
  padding: 0.65rem 0.7rem;
  border: 1.5px solid var(--rule);
  border-radius: 10px;
  text-align: start;
  cursor: pointer;

  &:hover { border-color: var(--primary) }
  &[aria-pressed="true"] { border-color: var(--confirmed); background: none }

  small { grid-column: 2; color: var(--muted-foreground); font-size: 0.78rem; line-height: 1.25 }
}

/* It sits on the border and takes no room, so the readings don't move when it comes or goes. */
.times {
  position: absolute;
  inset-block-start: -0.55rem;
  inset-inline-end: 0.7rem;
  padding: 0 0.35rem;
  background: var(--paper);
  color: var(--confirmed);
  font-size: 0.75rem;
  font-weight: 600;
  line-height: 1rem;
}

.tick {
  display: grid;
  place-items: center;
  width: 1.25rem;
  height: 1.25rem;
  border: 1.5px solid var(--input);
  border-radius: 50%;
  color: transparent;

  :global(svg) { width: 0.8rem; height: 0.8rem; stroke-width: 3.5 }

  [aria-pressed="true"] > & {
    border-color: var(--confirmed);
    background: var(--confirmed);
    color: var(--paper);
  }
}
