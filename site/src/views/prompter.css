.opener { border: 1px dashed var(--gold); color: var(--gold) }

/* It hangs from the top, so that the options stay put while what's below them grows. */
:global(.leaflet.prompter) { width: min(40rem, 100vw - 1rem); margin-top: min(4vh, 3vw); padding: min(1.2rem, 3.5vw) }

fieldset { display: grid; gap: 0.3rem; min-width: 0; margin: 0.7rem 0 0; padding: 0; border: none }
legend { margin-bottom: 0.25rem; padding: 0 }
.singers { --portrait-width: 2.8rem; grid-template-columns: repeat(5, minmax(0, 1fr)) }
.options { grid-template-columns: repeat(auto-fill, minmax(8.5rem, 1fr)) }

label {
  position: relative;
  display: flex;
  flex-direction: column;
  align-items: center;
  justify-content: center;
  gap: 0.1rem;
  min-height: 2.2rem;
  margin: 0;
  padding: 0.25rem 0.1rem;
  border: 1px solid var(--rule);
  border-radius: 0.4rem;
  font-size: min(0.9rem, 3.8vw);
  line-height: 1.15;
  text-align: center;
}

input { position: absolute; inset: 0; width: 100%; height: 100%; margin: 0; opacity: 0; cursor: pointer }
label:hover { background: #f2e2b8 }
label:has(:checked) { border-color: var(--velvet); background: var(--velvet); color: var(--cream) }
label:has(:focus-visible) { outline: 2px solid var(--ink); outline-offset: 1px }

.preview { display: grid; align-content: start; gap: 0.25rem; min-height: 5.6rem; margin-top: 0.8rem; padding-top: 0.6rem; border-top: 3px double var(--rule) }
p { margin: 0; line-height: 1.3 }
.tidings { font-weight: 700; color: var(--velvet) }
.hint { font-style: italic; color: var(--faded-ink) }
footer { display: flex; justify-content: end; gap: 0.5rem; margin-top: 0.6rem }

@media (forced-colors: active) {
  label:has(:checked) { border-width: 4px }
}
