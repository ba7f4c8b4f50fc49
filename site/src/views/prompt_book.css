.prompt-book { grid-area: book; display: flex; flex-wrap: wrap; justify-content: space-between; gap: 1rem 1.5rem; padding-inline: 0.3rem }
h2 { margin: 0 0 0.35rem; font-size: 0.75rem; letter-spacing: 0.09em; text-transform: uppercase; color: var(--gold) }
ol, ul { margin: 0; padding: 0; list-style: none }
li { margin: 0; line-height: 1.35 }

.running-order { --portrait-width: 1.9rem; display: flex; flex-wrap: wrap; align-items: center; gap: 0.45rem 0.35rem }
.running-order li { position: relative; display: flex }
.played > :global(*) { opacity: 0.35 }
.dot { width: 0.7rem; height: 0.7rem; border: 2px solid var(--gold); border-radius: 50% }
.played .dot { background: var(--gold); opacity: 1 }

.sign {
  position: absolute;
  right: -0.2rem;
  bottom: -0.3rem;
  display: flex;
  padding: 0.12rem;
  border-radius: 50%;
  background: #f0b48c;
  color: var(--ink);
  font-size: 0.7rem;
}

.sign.washed { background: #a8dcf5 }
.forecast { margin: 0.55rem 0 0 }
.prompt-left { margin: 0; line-height: 1.2; color: var(--gold) }
.star { margin-right: 0.45rem; color: var(--gold) }
.granted .star :global(svg) { fill: currentColor }

@media (max-width: 32rem) {
  .running-order { --portrait-width: 1.45rem; column-gap: 0.17rem }
  .dot { width: 0.55rem; height: 0.55rem }
}
