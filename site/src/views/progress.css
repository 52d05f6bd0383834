.progress { display: grid; gap: 0.7rem }

[data-status="confirmed"] { --tone: var(--confirmed) }
[data-status="one_reading"] { --tone: light-dark(#cbbf9f, #756a56) }
[data-status="to_choose"] { --tone: light-dark(#e0a030, #f0b650) }
[data-status="unknown"] { --tone: var(--unknown) }

.meter {
  display: flex;
  gap: 2px;
  height: 0.5rem;
  overflow: hidden;
  border-radius: 1rem;

  &:empty { background: var(--rule) }
  span { background: var(--tone); transition: flex-grow 0.25s }
}

ul {
  display: grid;
  grid-template-columns: 1fr 1fr;
  gap: 0.15rem 1rem;
  margin: 0;
  padding: 0;
  font-size: 0.88rem;
  list-style: none;
}

li {
  margin: 0;

  &::before {
    content: "";
    display: inline-block;
    width: 0.6rem;
    height: 0.6rem;
    margin-right: 0.45rem;
    border-radius: 50%;
    background: var(--tone);
  }
}
