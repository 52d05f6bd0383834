textarea { height: 8rem; field-sizing: fixed; white-space: pre }

ul { margin: 0.25rem 0 0; padding-left: 1.1rem; color: var(--unknown); font-size: 0.88rem }
