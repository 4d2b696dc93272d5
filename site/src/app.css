main { display: grid; grid-template-columns: minmax(0, 1fr); gap: 0.75rem; max-width: 110rem; margin: auto; padding: 0.75rem 1.25rem 3rem; }
header { display: flex; flex-wrap: wrap; align-items: center; justify-content: space-between; gap: 0.6rem 1.5rem; }
h1 { font-size: 1.7rem; font-weight: 600; line-height: 1.1; }

/* layouts.css has the board's columns, and the place of each part. */
.board { display: grid; background: var(--paper); border: 1px solid var(--rule); border-radius: var(--radius); }
.player { display: flex; flex-wrap: wrap; align-items: center; justify-content: space-between; gap: 0.6rem 1rem; padding: 0.6rem 1rem; border-top: 1px solid var(--rule); }

.chapter { display: grid; grid-template-columns: minmax(0, 1fr); gap: 0.6rem; margin-top: 1.25rem; }
h1, h2 { font-family: var(--font-heading); }
h2 { font-size: 1.45rem; }
