.plan { display: grid; align-content: center; gap: 0.25rem; min-width: 0; padding: 0.25rem 0.75rem 0.6rem; }

/* layouts.css limits its height to what the rest of the board leaves. */
.drawing { display: block; width: 100%; }

.chalk, .tile, .sliver-tag { vector-effect: non-scaling-stroke; stroke-width: 0.7; }
.chalk { fill: none; stroke: var(--rule); }
.tile { fill: var(--tile); stroke: var(--grout); }
.tile.flagged, .sliver-tag { fill: var(--late); stroke: var(--paper); }
.mark { fill: none; stroke: var(--paper); stroke-linecap: round; stroke-width: 1; }

.ridge { stroke: var(--paper); stroke-opacity: 0.65; stroke-width: 16; }
.mortar.is-fresh { fill: var(--wet); }
.mortar.is-near_limit { fill: var(--drying); }
.mortar.is-over_limit { fill: var(--past-limit); }

.key { display: flex; flex-wrap: wrap; align-items: center; justify-content: center; gap: 0.2rem 0.8rem; font-size: 0.75rem; }
.key span { display: flex; align-items: center; gap: 0.3rem; }
.key label { font-size: inherit; }

.doubtful, .sliver { cursor: pointer; outline: none; }
.doubtful:hover :is(.tile, .sliver-tag) { fill: color-mix(in srgb, var(--late) 75%, var(--ink)); }
.selection { fill: none; stroke: var(--ink); pointer-events: none; }
