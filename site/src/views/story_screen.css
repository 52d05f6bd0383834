.story-screen {
  display: grid;
  grid-template-columns: minmax(0, 1fr) 23rem;
  align-items: start;
  gap: 1.25rem;
}

aside {
  position: sticky;
  top: 4.5rem;
  display: flex;
  flex-direction: column;
  gap: 0.75rem;
  max-height: calc(100dvh - 5.25rem);
}

.box {
  padding: 1rem;
  border: 1px solid var(--rule);
  border-radius: 12px;
  background: var(--paper);
}

.sheet { overflow-y: auto }

.guide {
  padding: 0.5rem 1rem;
  color: var(--muted-foreground);
  font-size: 0.9rem;

  h2 { margin: 0 0 0.5rem; color: var(--foreground); font-size: 1.15rem }
  ol { margin: 0; padding-left: 1.1rem }
  p { margin: 1rem 0 0; padding-top: 0.75rem; border-top: 1px solid var(--rule) }
  li { margin: 0 0 0.6rem }
  strong { color: var(--foreground) }
}

@media (width < 56rem) {
  .story-screen { grid-template-columns: minmax(0, 1fr); gap: 0.75rem }
  .story-screen:has(.sheet) { padding-bottom: 58dvh }

  aside { display: contents }
  .box { order: -1 }

  .sheet {
    position: fixed;
    inset: auto 0 0;
    z-index: 5;
    max-height: 58dvh;
    border-radius: 16px 16px 0 0;
    box-shadow: 0 -6px 24px #0003;
  }
}
