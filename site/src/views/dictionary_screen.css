.headword {
  width: auto;
  padding: 0.1rem 0.5rem;
  border-radius: 6px;
  background: var(--stem);
  font: 1.1rem var(--font-story);
  cursor: pointer;

  &.added { background: var(--added) }
  &:hover { box-shadow: 0 0 0 1.5px var(--primary) }
}
