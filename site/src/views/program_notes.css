dl { display: grid; grid-template-columns: repeat(auto-fit, minmax(min(17rem, 100%), 1fr)); gap: 0.6rem 1.5rem }
dt { font-weight: 700; color: var(--velvet) }
dd { margin: 0; font-size: 0.95rem; line-height: 1.3 }
i { display: block; color: var(--faded-ink) }
