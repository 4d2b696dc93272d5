.switches { display: flex; flex-wrap: wrap; align-items: center; gap: 0.5rem 1.3rem; padding: 0.5rem 1rem; border-bottom: 1px solid var(--rule); }
.switches h2 { width: 4.8rem; }
.switches label { align-items: center; cursor: pointer; }
.switch-words { display: grid; line-height: 1.25; }
.ending { display: flex; flex: 1 1 min-content; align-items: center; justify-content: end; }
.ending h2 { width: 3.9rem; }
.ending .figures { grid-template-columns: repeat(4, minmax(6rem, auto)); }
.ending .figures div { padding-inline: 0.6rem 0.2rem; border-left: 1px solid var(--rule); }
.switches .too-short { grid-column: 1 / -1; width: 100%; margin-block: -0.35rem -0.25rem; text-align: end; }

.figures { display: grid; grid-template-columns: repeat(4, 1fr); gap: 0.3rem; }
.figures div { display: block; }
.figures b { font-size: 1.1rem; font-weight: 500; line-height: 1.2; }
.figures span { white-space: nowrap; }
.aside.better { color: var(--better); }
.aside.worse { color: var(--late); }

.comparison { display: grid; grid-template-columns: repeat(4, minmax(0, 1fr)); gap: 0.6rem 0.9rem; }
h3 { grid-column: 1 / -1; margin-top: 0.4rem; font: 600 1rem var(--font-sans); }
h3 span { font-weight: 400; }
h4, h5 { margin: 0; font: 600 0.95rem var(--font-sans); }
h5 { font-size: 0.88rem; }
article { display: grid; grid-template-columns: repeat(2, minmax(0, 1fr)); grid-template-rows: repeat(8, auto) 1fr; gap: 0.3rem 0.4rem; padding: 0.6rem; background: var(--paper); border: 1px solid var(--rule); border-radius: var(--radius); }
article > :is(h4, svg) { grid-column: 1 / -1; margin-bottom: 0.4rem; }

/* Twins share their rows, so each figure stays level with the other's even if one wraps. */
.twin { display: grid; grid-row: span 7; grid-template-rows: subgrid; padding: 0.4rem 0.5rem; border: 1px solid var(--rule); border-radius: var(--radius); }
.twin[aria-current=true] { border-color: var(--ink); box-shadow: 0 0 0 1px var(--ink); }
.twin header { display: flex; flex-wrap: wrap; align-items: center; justify-content: space-between; gap: 0.2rem; }
.twin .figures { grid-row: span 4; grid-template: subgrid / 1fr; }
.too-short { overflow-wrap: anywhere; }
.cheapest + .too-short { margin-top: 0.3rem; }
.cheapest { padding: 0.15rem; background: var(--better); border-radius: var(--radius); color: var(--paper); font-size: 0.82rem; font-weight: 600; text-align: center; }
.parts { display: block; }
.parts div { display: flex; justify-content: space-between; }
.parts dt { color: inherit; font: inherit; }

svg { width: 100%; max-height: 13rem; overflow: visible; }
.joints, .built-in, .walls { vector-effect: non-scaling-stroke; }
.sound { fill: var(--tile); }
.hollow, .hollow-tag { fill: var(--late); }
.joints { stroke: var(--paper); stroke-width: 0.6; }
.built-in { fill: var(--paper); stroke: var(--ink); stroke-width: 0.7; }
.walls { fill: none; stroke: var(--ink); stroke-width: 1.2; }
