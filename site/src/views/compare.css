.switches { grid-column: 1 / -1; display: flex; flex-wrap: wrap; align-items: center; gap: 0.5rem 1.3rem; padding: 0.5rem 1rem; border-bottom: 1px solid var(--rule); }
.switches h2 { width: 4.8rem; }
.switches label { align-items: center; cursor: pointer; }
.switch-words { display: grid; line-height: 1.25; }
.ending { display: flex; align-items: center; margin-left: auto; }
.ending h2 { width: 3.9rem; }
.ending .figures { grid-template-columns: repeat(4, minmax(6rem, auto)); }
.ending .figures div { padding-left: 0.6rem; border-left: 1px solid var(--rule); }
.switches .too-short { grid-column: 1 / -1; width: 100%; margin-block: -0.35rem -0.25rem; text-align: end; }

.figures { display: grid; grid-template-columns: repeat(4, 1fr); gap: 0.3rem; }
.figures div { display: block; }
.figures b { font-size: 1.1rem; font-weight: 500; line-height: 1.2; }
.figures span { white-space: nowrap; }
.aside.better { color: var(--better); }
.aside.worse { color: var(--late); }

.comparison { display: grid; grid-template-columns: repeat(4, minmax(0, 1fr)); gap: 0.6rem 0.9rem; }
h3 { grid-column: 1 / -1; margin-top: 0.4rem; font: 600 1rem var(--font-sans); }
h3 span { font-weight: 400; }
h4 { margin: 0; font: 600 0.95rem var(--font-sans); }
article { display: grid; align-content: start; gap: 0.7rem; padding: 0.7rem 1rem; background: var(--paper); border: 1px solid var(--rule); border-radius: var(--radius); }
article[aria-current=true] { border-color: var(--ink); box-shadow: 0 0 0 1px var(--ink); }
article header { display: flex; align-items: center; justify-content: space-between; gap: 0.4rem; }
article b { display: block; }

svg { width: 100%; max-height: 13rem; overflow: visible; }
.joints, .built-in, .walls { vector-effect: non-scaling-stroke; }
.sound { fill: var(--tile); }
.hollow, .hollow-tag { fill: var(--late); }
.joints { stroke: var(--paper); stroke-width: 0.6; }
.built-in { fill: var(--paper); stroke: var(--ink); stroke-width: 0.7; }
.walls { fill: none; stroke: var(--ink); stroke-width: 1.2; }

@media (width < 70rem) {
  .comparison { grid-template-columns: repeat(2, minmax(0, 1fr)); }
  .ending { width: 100%; }
  .ending h2 { flex: none; width: 5.5rem; }
  .ending .figures { flex: 1; grid-template-columns: repeat(4, 1fr); }
}

@media (width < 45rem) {
  .switches { display: grid; grid-template-columns: repeat(2, 1fr); align-items: start; gap: 0.5rem 0.3rem; }
  .switches > h2, .ending { grid-column: 1 / -1; width: 100%; }
  .switches label { font-size: 0.82rem; }
  .ending h2 { width: 3.6rem; }
  .ending b { display: block; }
  article { padding: 0.6rem; }
  article .figures { grid-template-columns: 1fr; }
  article b { display: inline; }
}
