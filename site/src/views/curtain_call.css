.endings {
  --portrait-width: 2.6rem;
  display: grid;
  grid-template-columns: repeat(auto-fit, minmax(min(17rem, 100%), 1fr));
  gap: 0.6rem 1.5rem;
  margin: 0;
  padding: 0;
}

li { display: flex; align-items: center; gap: 0.8rem; margin: 0 }
p { margin: 0; line-height: 1.3 }
.review { display: grid; gap: 0.3rem; margin: 0; text-align: center; break-inside: avoid }
q { font-size: 1.1rem; font-style: italic }
.stars { font-size: 1.6rem; line-height: 1; color: #a8730a; white-space: nowrap }
.prompted { display: block; line-height: 1.15; color: var(--faded-ink); white-space: normal }
