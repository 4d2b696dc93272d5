.doubtful-tiles { --background: var(--paper); display: grid; grid-template-columns: minmax(0, 1fr); gap: 0.6rem; padding: 0.4rem 1rem 0.7rem; background: var(--paper); border: 1px solid var(--rule); border-radius: var(--radius); }
strong { color: var(--late); }
