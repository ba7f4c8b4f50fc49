.billing {
  display: flex;
  align-items: center;
  justify-content: space-between;
  gap: 1rem;
  width: 100%;
  padding: 0.6rem;
  border-top: 1px solid var(--rule);
  border-radius: 0;
  text-align: start;
  white-space: normal;
}

.billing:hover, .billing[aria-current="true"] { background: #f2e2b8 }
.wording { display: grid }
cite { font-size: 1.15rem; font-weight: 700; color: var(--velvet) }
small { color: var(--faded-ink) }
.reached { flex: 0 0 min-content; text-align: center; white-space: nowrap }
