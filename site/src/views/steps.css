.steps { display: flex; flex-wrap: wrap; align-items: baseline; gap: 0.15rem 0.35rem; font-size: 0.95rem }
.step { color: var(--faded-ink) }
.step:not(.next)::before { content: "→ " }
.step.next { padding: 0.1rem 0.55rem; border-radius: 1rem; background: var(--costume); color: #fff }
