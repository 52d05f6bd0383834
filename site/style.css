@import "stet/look";

@palette { color: #1f6468; gray: warm }

:root {
  --radius: 8px;
  --font-story: "Charis SIL", "Gentium Plus", Charter, "Iowan Old Style", Cambria, "Noto Serif",
    "Liberation Serif", serif;
  --font-heading: var(--font-story);

  --desk: light-dark(#f3eee4, #171513);
  --paper: light-dark(#fffdf8, #211e1b);
  --rule: light-dark(#e6dece, #39342e);

  --stem: light-dark(#f1e9d8, #3a3329);
  --stem-ink: light-dark(#5a4320, #e6d2ac);
  --added: light-dark(#e2efed, #223a3a);
  --added-ink: light-dark(#17565a, #9fd8d6);

  --confirmed: light-dark(#2f7a45, #77c78f);
  --to-choose: light-dark(#9a5b00, #f0b650);
  --unknown: light-dark(#b3372b, #f5978b);
}

html, body { background: var(--desk) }

.notice {
  margin: 0;
  padding: 0.45rem 1.25rem;
  background: light-dark(#f7e3b5, #403417);
  color: light-dark(#4d3708, #f3dfae);
  font-size: 0.85rem;
  text-align: center;

  button { color: inherit; font: inherit; font-weight: 600; text-decoration: underline }
}

main {
  max-width: 76rem;
  margin: 0 auto;
  padding: 1.25rem clamp(0.5rem, 2vw, 1.25rem) 3rem;
}

/* A screen that's one sheet of paper, with a heading and its buttons along the top. */
.page {
  display: grid;
  grid-template-columns: minmax(0, 1fr);
  gap: 1rem;
  max-width: 60rem;
  margin: 0 auto;
  padding: clamp(0.75rem, 3vw, 1.75rem);
  border: 1px solid var(--rule);
  border-radius: 12px;
  background: var(--paper);
  --background: var(--paper);

  > header {
    display: flex;
    flex-wrap: wrap;
    align-items: start;
    justify-content: space-between;
    gap: 0.75rem;

    hgroup { flex: 1 1 18rem }
    h2 { margin: 0; font: 700 1.8rem / 1.2 var(--font-story) }
    p { margin: 0.2rem 0 0; color: var(--muted-foreground) }
  }
}

form > footer > .apart { margin-inline-end: auto }

@media screen {
  .paper-only { display: none }
}

@media print {
  html, body { background: white; color-scheme: light }
  main { max-width: none; padding: 0 }
  .screen-only { display: none !important }
}

@page { margin: 18mm }
