.letter-keys { display: flex; flex-wrap: wrap; gap: 0.2rem }

button {
  width: auto;
  min-width: 1.75rem;
  height: 1.75rem;
  padding: 0 0.3rem;
  border: 1px solid var(--input);
  border-bottom-width: 2px;
  border-radius: 5px;
  background: var(--paper);
  font: 1.05rem / 1 var(--font-story);
  text-align: center;
  cursor: pointer;

  &:hover { background: var(--ending) }
}
