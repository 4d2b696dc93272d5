.doubtful-tiles { max-height: 26rem; padding-inline: 0.75rem; background: var(--paper); border: 1px solid var(--rule); border-radius: var(--radius); }
strong { color: var(--late); }
