.libretto {
  max-width: 64rem;
  margin: auto;
  padding: clamp(1.2rem, 4vw, 3rem);
  outline: 3px double var(--rule);
  outline-offset: -0.6rem;
}

header, footer > h3, footer > p { text-align: center }
h2 { margin: 0.6rem 0; font-size: clamp(2rem, 6vw, 3.4rem); font-style: italic; color: var(--velvet) }
h3 { margin: 0; font-size: 1.7rem; color: var(--velvet) }
h4 { margin: 0; font-size: 1.15rem }

ul { --portrait-width: 4.6rem; display: grid; grid-template-columns: repeat(3, 1fr); gap: 1rem 0.5rem; margin: 1.5rem 0 0; padding: 0 }
li { display: grid; place-content: start center; justify-items: center; margin: 0 }
small { color: var(--faded-ink) }

.act, footer { margin-top: 2.2rem; padding-top: 1.6rem; border-top: 3px double var(--rule); break-inside: avoid }
.act { break-after: avoid }
footer { display: grid; gap: 1.5rem }
.plate { display: grid; align-items: center; gap: 0.7rem 1.6rem; margin-top: 2rem; break-inside: avoid }

@media (min-width: 50rem), print {
  ul { grid-template-columns: repeat(6, 1fr) }
  .plate:not(.grand) { grid-template-columns: 1.1fr 1fr }
}

@media print {
  .libretto { padding: 0; outline: none; background: none; font-size: 0.85rem }
}
