@import "stet/look";

@palette { color: #1f6468; gray: warm }

:root {
  --radius: 8px;
  --font-story: "Charis SIL", "Gentium Plus", Charter, "Iowan Old Style", Cambria, "Noto Serif",
    "Liberation Serif", serif;
  --font-heading: var(--font-story);

  --desk: light-dark(#f3eee4, #171513);
  --paper: light-dark(#fffdf8, #211e1b);
  --rule: light-dark(#e6dece, #39342e);

  --stem: light-dark(#f1e9d8, #3a3329);
  --stem-ink: light-dark(#5a4320, #e6d2ac);
  --ending: light-dark(#e2efed, #223a3a);
  --ending-ink: light-dark(#17565a, #9fd8d6);

  --confirmed: light-dark(#2f7a45, #77c78f);
  --to-choose: light-dark(#9a5b00, #f0b650);
  --unknown: light-dark(#b3372b, #f5978b);
}

body { background: var(--desk) }

.notice {
  margin: 0;
  padding: 0.45rem 1.25rem;
  background: light-dark(#f7e3b5, #403417);
  color: light-dark(#4d3708, #f3dfae);
  font-size: 0.85rem;
  text-align: center;
}

main {
  max-width: 76rem;
  margin: 0 auto;
  padding: 1.25rem clamp(0.5rem, 2vw, 1.25rem) 3rem;
}
