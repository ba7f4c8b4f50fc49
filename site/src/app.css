.house { max-width: 86rem; margin: auto; padding: 0 1.25rem 1rem; background: none; color: var(--cream) }
.masthead { display: flex; flex-wrap: wrap; align-items: center; gap: 0.1rem 1rem; padding: 0.7rem 0 }
h1 { margin: 0; font-size: 1.65rem; font-style: italic; color: var(--gold) }
.masthead p { margin: 0 auto 0 0 }
.screen { margin: 0; padding: 0 }

.auditorium {
  display: grid;
  grid-template: "stage choices" auto "book choices" 1fr / minmax(0, 1fr) minmax(20rem, 33%);
  align-items: start;
  gap: 0.9rem 1.4rem;
}

@media (max-width: 56rem) {
  .house { padding-inline: 0.6rem }
  .auditorium { grid-template: "stage" "choices" "book" / minmax(0, 1fr) }
}

@media print {
  .masthead { display: none }

  /* Padding alone could spill onto a page of its own. */
  .house { padding-bottom: 0 }
}
