.builder {
  display: grid;
  grid-template-columns: minmax(0, 1fr);
  gap: 0.6rem;
  padding-top: 0.75rem;
  border-top: 1px solid var(--rule);

  > button { justify-self: stretch }
  .alert { margin: 0; font-size: 0.85rem }
}

fieldset { display: grid; gap: 0.5rem; min-width: 0; margin: 0; padding: 0; border: 0 }
legend { margin-bottom: 0.35rem; padding: 0; font-size: 0.88rem }

.cutter {
  display: flex;
  flex-wrap: wrap;
  align-items: center;
  justify-content: center;
  padding: 0.3rem;
  border-radius: 8px;
  background: var(--desk);
  font: 1.5rem / 1 var(--font-story);
}

.cut {
  display: grid;
  justify-content: center;
  width: 1.35rem;
  height: 2.4rem;
  padding: 0.3rem 0;
  border-radius: 4px;
  align-items: stretch;
  cursor: pointer;

  &::before { content: ""; border-left: 1.5px dotted var(--input) }
  &:hover::before { border-left: 2px dashed var(--primary-text) }
  &[aria-pressed="true"] { background: none }
  &[aria-pressed="true"]::before { border-left: 3px solid var(--primary-text) }
}

.hints, .known { display: flex; flex-wrap: wrap; align-items: center; gap: 0.35rem }

.hint { gap: 0.1rem; font: 1.05rem var(--font-story) }

.missing {
  color: var(--unknown);
  text-decoration: underline dashed 1px;
  text-underline-offset: 0.2em;
}

.piece {
  display: grid;
  grid-template-columns: fit-content(40%) minmax(0, 1fr);
  align-items: center;
  gap: 0.35rem 0.5rem;

  > :not(.name) { grid-column: 2; width: 100% }
}

.role { display: grid; grid-template-columns: minmax(0, 1fr); gap: 0.2rem }

.jobs { display: flex; flex-wrap: wrap; gap: 0.2rem 1rem; font-size: 0.85rem }

.name {
  min-width: 4.2rem;
  padding: 0.3rem 0.45rem;
  border-radius: 6px;
  background: var(--stem);
  font: 1.1rem var(--font-story);
  overflow-wrap: anywhere;

  &.added { background: var(--added) }
}
