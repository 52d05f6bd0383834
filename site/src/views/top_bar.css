.top-bar {
  position: sticky;
  top: 0;
  z-index: 10;
  display: flex;
  align-items: center;
  gap: 0 0.75rem;
  min-height: 3.4rem;
  padding: 0 clamp(0.5rem, 2vw, 1.25rem);
  border-bottom: 1px solid var(--rule);
  background: var(--paper);
}

h1 {
  display: flex;
  flex: none;
  align-items: center;
  gap: 0.55rem;
  margin: 0;
  font-size: 1.15rem;
}

/* A stem and an ending, each over its meaning. */
.logo {
  display: grid;
  grid-template: 0.6rem 0.25rem / 1rem 0.55rem;
  gap: 2px;

  i { border-radius: 2px; background: #c58a3a }
  i:nth-child(even) { background: var(--primary-text) }
}

.crumbs {
  display: flex;
  flex: 1;
  align-items: center;
  min-width: 0;

  :global(.crumb) { min-width: 0; max-width: 17rem; flex-shrink: 1 }
  :global(.crumb > span) { overflow: hidden; text-overflow: ellipsis; white-space: nowrap }
}

.slash { color: var(--input) }

.history { display: flex; flex: none }
.screens { border: 0; box-shadow: none }

@media (width < 60rem) {
  .name { position: absolute; clip-path: inset(50%) }
}

/* On a phone the screens' tabs take a row of their own. */
@media (width < 44rem) {
  .top-bar { position: static; flex-wrap: wrap; gap: 0 0.25rem; padding-top: 0.4rem }
  .screens { order: 1; flex: 1 0 100%; justify-content: space-around }
}
