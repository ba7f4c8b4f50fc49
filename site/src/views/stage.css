.stage { grid-area: stage; scroll-margin-top: 5rem }

/* In a short window the drawer gets thicker sides, so that the words stay in view. */
.stage > :global(.tableau) { max-height: max(16rem, 100svh - 16.5rem) }
.stage.ensemble > :global(.tableau) { max-height: max(16rem, 100svh - 27.5rem) }

.surtitles { min-height: 11.5rem; border-radius: 0 0 0.5rem 0.5rem }
header { display: flex; flex-wrap: wrap; align-items: baseline; justify-content: space-between; gap: 0 1rem }
h2 { margin: 0; font-size: 1.35rem }
