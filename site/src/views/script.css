.direction { margin: 0.2rem 0 0.6rem; font-style: italic; color: var(--faded-ink) }

.verses {
  display: grid;
  grid-template-columns: repeat(auto-fit, minmax(min(20rem, 100%), 1fr));
  gap: 0.5rem 0.8rem;
  margin: 0;
}

.verses > div { padding-left: 0.6rem; border-left: 3px solid var(--rule); transition: border-color 0.3s }
.verses > .current { border-color: var(--velvet) }
dt { color: var(--costume); font-size: 0.75rem; font-weight: 700; letter-spacing: 0.1em; text-transform: uppercase }
dd { margin: 0; padding-left: 1em; text-indent: -1em; line-height: 1.35 }
.news { margin: 0.7rem 0 0; font-size: 0.95rem; font-weight: 700; color: var(--velvet) }
