.words {
  display: flex;
  flex-wrap: wrap;
  align-items: start;
  gap: 0.75rem 0.95rem;
  padding: 0.45rem;
}

.word {
  position: relative;
  display: flex;
  width: auto;
  max-width: 100%;
  padding: 0;
  border-radius: 6px;
  cursor: pointer;
  scroll-margin: 6rem 0 8rem;

  &[data-status="to_choose"] { box-shadow: 0 0 0 1.5px var(--to-choose) }
  &:hover { box-shadow: 0 0 0 1.5px var(--primary) }
  &[aria-expanded="true"] { box-shadow: 0 0 0 2px var(--paper), 0 0 0 4.5px var(--primary) }
}

.marker {
  position: absolute;
  inset: -0.5rem -0.5rem auto auto;
  display: grid;
  place-items: center;
  min-width: 1.1rem;
  height: 1.1rem;
  border-radius: 1rem;
  background: var(--confirmed);
  color: var(--paper);
  font: 700 0.7rem / 1 var(--font-sans);

  [data-status="to_choose"] & { background: var(--to-choose) }
  :global(svg) { width: 0.7rem; height: 0.7rem; stroke-width: 3.5 }
}

/* On a narrow screen the word panel covers the bottom of the window. */
@media (width < 56rem) {
  .word { scroll-margin-bottom: 62dvh }
}
