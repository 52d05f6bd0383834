.layout {
  display: grid;
  grid-template-columns: minmax(0, 1fr) 15rem;
  align-items: start;
  gap: 1.5rem;
}

.chain { display: grid; gap: 0.5rem }

.stem {
  display: flex;
  flex-wrap: wrap;
  align-items: center;
  gap: 0.3rem 0.9rem;
  padding: 0.55rem 0.9rem;
  border-radius: 8px;
  background: var(--stem);
  color: var(--stem-ink);
}

.doubling { flex: 1 1 10rem; font-size: 0.88rem; overflow-wrap: anywhere }

.group {
  display: grid;
  flex: 1;
  grid-template-columns: 11.5rem minmax(0, 1fr) auto;
  align-items: center;
  gap: 0.4rem 0.75rem;
  padding: 0.2rem 0;
  min-width: 0;
}

h3 { margin: 0; font-size: 1rem; overflow-wrap: anywhere }
small { display: block; color: var(--muted-foreground); line-height: 1.3 }

.affixes { display: flex; flex-wrap: wrap; gap: 0.3rem }

.trial {
  position: sticky;
  top: 4.5rem;
  display: grid;
  gap: 0.6rem;
  padding: 1rem;
  border: 1px solid var(--rule);
  border-radius: 10px;

  input { width: 100%; font: 1.15rem var(--font-story) }
}

@media (width < 52rem) {
  .layout { grid-template-columns: minmax(0, 1fr) }
  .group { grid-template-columns: minmax(0, 1fr) auto }
  .affixes { grid-area: 2 / 1 / 3 / 3 }
}
