.totals { display: grid; gap: 0.5rem; padding: 0.8rem 1rem; border-bottom: 1px solid var(--rule); }

.counts { display: grid; grid-template-columns: 1fr 1fr; }
.counts div { display: block; }
.counts dd { font-size: 2.1rem; line-height: 1.15; }
.counts small { font-size: 0.85rem; }
.at-risk { color: var(--late); }

/* The balance is set out as a sum, with its total under the line. */
.balance { display: block; font-size: 0.88rem; }
.balance div { display: flex; justify-content: space-between; }
.balance dt { color: inherit; font: inherit; }
.balance div:last-child { margin-top: 0.15rem; padding-top: 0.15rem; border-top: 1px solid var(--ink); font-weight: 600; }
