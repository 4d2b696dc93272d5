main { display: grid; grid-template-columns: minmax(0, 1fr); gap: 0.75rem; max-width: 110rem; margin: auto; padding: 0.75rem 1.25rem 3rem; }
header { display: flex; flex-wrap: wrap; align-items: center; justify-content: space-between; gap: 0.6rem 1.5rem; }
h1 { font-size: 1.7rem; font-weight: 600; line-height: 1.1; }

.board { display: grid; grid-template-columns: minmax(0, 1fr); background: var(--paper); border: 1px solid var(--rule); border-radius: var(--radius); }
.board:has(:global(.too-short)) { --notice-height: 1.2rem; }
.player { grid-column: 1 / -1; display: flex; flex-wrap: wrap; align-items: center; justify-content: space-between; gap: 0.6rem 1rem; padding: 0.6rem 1rem; border-top: 1px solid var(--rule); }

/* Nothing may come between the plan, the clocks and the time of day, so a story goes above them. */
@media (width < 70rem) {
  main { padding-inline: 0.6rem; }
  .findings { display: contents; }
  .board :global(.switches) { order: -4; }
  .board :global(#story) { grid-column: 1 / -1; order: -3; border-bottom: 1px solid var(--rule); }
  .board :global(.plan) { order: -2; }
  .board :global(.tilers) { order: -1; }
  .player { border-bottom: 1px solid var(--rule); }
}

/* A window on its side has no height for the crew under the plan, so they stand beside it. */
@media (45rem <= width < 70rem) and (orientation: landscape) {
  .board { grid-template-columns: 20rem minmax(0, 1fr); }
  .board :global(.tilers) { order: -2; }
  .board :global(.plan) { order: -1; }
  .board :global(.totals) { align-content: start; border-right: 1px solid var(--rule); border-bottom: 0; }
}

@media (width >= 70rem) {
  /* The first column has room for a task that names its clock. */
  .board { grid-template-columns: 20rem minmax(0, 1fr) 20rem; }
  .board :global(.tilers) { grid-area: 2 / 1; }
  .player { grid-row: 3; }

  /* A long story scrolls, so that the timeline never moves under the pointer. */
  .findings { contain: size; overflow-y: auto; border-left: 1px solid var(--rule); }
}

.chapter { display: grid; grid-template-columns: minmax(0, 1fr); gap: 0.6rem; margin-top: 1.25rem; }
h1, h2 { font-family: var(--font-heading); }
h2 { font-size: 1.45rem; }
