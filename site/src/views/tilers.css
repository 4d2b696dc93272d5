.tilers { display: grid; grid-auto-flow: column; grid-auto-columns: minmax(0, 1fr); border-top: 1px solid var(--rule); }
article { display: grid; align-content: start; gap: 0.7rem; padding: 0.8rem 1rem; }
article + article { box-shadow: -1px -1px var(--rule); }
header { display: grid; grid-template-columns: 1.8rem minmax(0, 1fr); align-items: center; column-gap: 0.4rem; }
.sign { margin-block: -0.3rem -0.1rem; }
h2 { font-size: 1.2rem; line-height: 1.2; overflow-wrap: anywhere; }

/* There's room for the longest task, so that the controls below don't move as the day plays. */
.doing { grid-column: 1 / -1; min-height: 2lh; color: var(--crew); }

.clock { --tone: var(--wet); display: grid; grid-template-columns: 1fr auto; gap: 0.1rem 0.4rem; }
.clock[data-state=near_limit] { --tone: var(--drying); }
.clock[data-state=over_limit] { --tone: var(--late); }
.clock[data-state=over_limit] :is(.age, .limit) { color: var(--late); }
h3, .age, .gauge { grid-column: 1 / -1; }
.age { font-size: clamp(1.4rem, 3.8vh, 2.6rem); line-height: 1.1; }
.age small { color: inherit; font-size: 0.85rem; line-height: 0; }
.gauge { background: var(--rule); }
.gauge div { height: 3px; background: var(--tone); }
